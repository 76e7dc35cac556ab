// The plan while it's open: the clock waits, and the tools add steps in place of building.
import widgets/toasts
import ./forecasting
import ./game { Outcome }
import ./rules/building { Order, Refusal }
import ./rules/plans { Estimate, Plan }
import ./scene/ghosts { Ghosts }
import ./tools
import ./words

pub var is_open = false

// A plan that's put aside counts for nothing, and may no longer fit the land.
pub live estimate: Estimate? = if @is_open { game.plan.estimate(game.world) } else { none }

pub live ghosts: Ghosts = if @estimate is some(planned) {
  Ghosts {
    added: game.plan.additions(game.world),
    unused: forecasting.unused,
    cleared: game.plan.orders()
      .filter_map(order => if order is :clear(cell) { cell } else { none }),
    torn_up: game.world.land.roads.difference(planned.land.roads).into_list(),
  }
} else {
  Ghosts {}
}

fn open() {
  kept = game.plan.refitted(game.world)
  has_dropped = kept != game.plan
  if not game.set_plan(kept) { return }
  set_open(true)
  if has_dropped {
    toasts.show("Part of your plan no longer fits, and was dropped.", kind: :warning, duration: 10s)
  }
}

pub fn put_aside() { set_open(false) }

pub fn toggle() {
  if @is_open { put_aside() } else { open() }
}

// A road that was begun for the plan mustn't be finished for real, or the other way round.
fn set_open(wanted: Bool) {
  @is_open = wanted
  tools.cancel_drag()
}

pub fn add(orders: [Order]) -> Outcome<Refusal> {
  claim identical(game.world, old game.world)

  var plan = copy game.plan
  refusal = plan.add(orders, game.world)
  is_ours = game.set_plan(plan)
  if refusal is some(why) { return :refused(why) }
  if is_ours { :done } else { :in_another_tab }
}

pub fn undo() {
  claim identical(game.world, old game.world)

  if not @is_open { return }
  var plan = copy game.plan
  plan.undo()
  game.set_plan(plan)
}

pub fn discard() {
  game.set_plan(Plan {})
  put_aside()
}

pub fn build() {
  if not @is_open { return }
  match game.build_plan() {
    :refused(holdup) => toasts.show(words.holdup(holdup), kind: :warning)
    :done | :in_another_tab => put_aside()
  }
}
