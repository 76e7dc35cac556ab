// The button that opens the plan, and the open plan's cost and buttons.
import icons { Icon }
import ../game
import ../planning
import ../words

pub view PlanButton() {
  live is_waiting = not planning.is_open and not game.plan.is_empty()

  <button
    id="plan"
    class="small"
    aria-label="Plan"
    aria-describedby="plan-waiting"
    aria-pressed={planning.is_open}
    on.click={planning.toggle()}
  >
    <Icon name={icons.drafting_compass}/>"Plan"
    <small id="plan-waiting" hidden={not @is_waiting}>if @is_waiting { "waiting" }</small>
  </button>
}

pub view PlanCard(cost: Int) {
  live steps = game.plan.steps.size

  <section class="plan panel" aria-label="Your plan">
    if @steps == 0 {
      <h2>"Your plan is empty"</h2>
      <p>"The tools add steps, and build nothing."</p>
    } else {
      <h2>"{@steps.with_noun("step")}, {words.figure(cost)} silver"</h2>
    }
    <div class="choices">
      <button class="primary small" disabled={@steps == 0} on.click={planning.build(); refocus()}>
        "Build it"
      </button>
      <button class="small" disabled={@steps == 0} on.click={planning.undo()}>"Undo"</button>
      <button class="small" on.click={planning.put_aside(); refocus()}>"Put aside"</button>
      <button class="small" on.click={planning.discard(); refocus()}>"Discard"</button>
    </div>
  </section>
}

// The button that closed the plan has gone with it.
fn refocus() {
  if not planning.is_open { Window.focus("plan") }
}
