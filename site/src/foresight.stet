// The open plan's forecasts. They're worked out off the page's thread, since a large trade takes
// most of a second.
import worker
import ./game
import ./planning
import ./rules/blueprint { Blueprint }
import ./rules/land { Land }
import ./rules/prospects { Prospect }

// The world can't change while the plan is open, so this lasts until it closes.
pub var as_it_is: Prospect? = none

// An answer is kept with the plan that it's for, and so is never shown for another.
var latest: (Blueprint, Prospect)? = none

// Whether the browser couldn't load the worker's script, as when it's offline.
pub var has_no_worker = false

pub live with_plan: Prospect? = if @latest is some((plan, prospect)) and plan == game.plan {
  prospect
} else {
  none
}

pub live unused: Land = @with_plan?.unused(game.plan.additions(game.world)) else Land {}

task forecast_as_it_is {
  run while planning.is_open

  @as_it_is = await work_out(Blueprint {})
}

task forecast_with_plan {
  run while planning.is_open and not game.plan.is_empty()
  restart on game.plan

  plan = game.plan
  @latest = (plan, await work_out(plan))
}

task forget {
  run while not planning.is_open

  (@as_it_is, @latest, @has_no_worker) = (none, none, false)
}

fn work_out(plan: Blueprint) -> Prospect {
  world = game.world
  loop {
    answer = await worker.run(() => prospects.with_plan(world, plan))
    @has_no_worker = answer is none
    if answer is some(prospect) { return prospect }
    await sleep(3s)
  }
}
