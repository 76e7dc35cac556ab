// The button that opens the plan, and the open plan's cost, verdict and buttons.
import icons { Icon }
import ../forecasting
import ../game
import ../planning
import ../rules/forecasts
import ../words

pub view PlanButton() {
  live is_waiting = not planning.is_open and not game.plan.is_empty()

  <button
    id="plan"
    class="small"
    aria-label="Plan"
    aria-describedby="plan-waiting"
    aria-pressed={planning.is_open}
    on.click={planning.toggle()}
  >
    <Icon name={icons.drafting_compass}/>"Plan"
    <small id="plan-waiting" hidden={not @is_waiting}>
      if @is_waiting { "waiting" }
    </small>
  </button>
}

pub view PlanCard(cost: Int) {
  live steps = game.plan.steps.size

  <section class="plan panel" aria-label="Your plan">
    if @steps == 0 {
      <h2>"Your plan is empty"</h2>
    } else {
      <h2>"{@steps.with_noun("step costs", "steps cost")} {words.figure(cost)} silver"</h2>
    }
    <div class="verdict" role="status"><Verdict cost={cost}/></div>
    <div class="choices" on.click={refocus()}>
      <button class="primary small" disabled={@steps == 0} on.click={planning.build()}>
        "Build it"
      </button>
      <button class="small" disabled={@steps == 0} on.click={planning.undo()}>"Undo"</button>
      <button class="small" on.click={planning.put_aside()}>"Put aside"</button>
      <button class="small" on.click={planning.discard()}>"Discard"</button>
    </div>
  </section>
}

view Verdict(cost: Int) {
  live unused = forecasting.unused.works.size + forecasting.unused.roads.size

  if (forecasting.as_it_is, forecasting.with_plan) is (some(before), some(after)) {
    <p>{words.verdict(forecasts.payback(cost, after.figures.silver - before.figures.silver))}</p>
    <p class.unused={@unused > 0}>{words.unused(@unused)}</p>
    if game.plan.waits_for_sunrise(game.world) { <p>"It can't be built until sunrise."</p> }
  } else if forecasting.as_it_is is not none and game.plan.is_empty() {
    <p>"The clock waits. The tools add steps, and build nothing."</p>
  } else if forecasting.has_no_worker {
    <p>"The forecast couldn't be loaded. Trying again…"</p>
  } else {
    <p>"Working it out…"</p>
  }
}

// A button that closes the plan goes with it, and would leave the keyboard nowhere.
fn refocus() {
  if not planning.is_open { Window.focus("plan") }
}
