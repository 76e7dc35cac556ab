// The open plan's forecasts. They're worked out off the page's thread, since a large trade takes
// most of a second.
import worker
import ./game
import ./planning
import ./rules/forecasts { Forecast }
import ./rules/land { Land }
import ./rules/plans { Plan }

// The world can't change while the plan is open, so this lasts until it closes.
pub var as_it_is: Forecast? = none

// An answer is kept with the plan that it's for, and so is never shown for another.
var latest: (Plan, Forecast)? = none

// Whether the browser couldn't load the worker's script, as when it's offline.
pub var has_no_worker = false

pub live with_plan: Forecast? = if @latest is some((plan, forecast)) and plan == game.plan {
  forecast
} else {
  none
}

pub live unused: Land = @with_plan?.unused(game.plan.additions(game.world)) else Land {}

task forecast_as_it_is {
  run while planning.is_open

  @as_it_is = await work_out(Plan {})
}

task forecast_with_plan {
  run while planning.is_open and not game.plan.is_empty()
  restart on game.plan

  plan = game.plan
  @latest = (plan, await work_out(plan))
}

task forget {
  run while not planning.is_open

  (@as_it_is, @latest, @has_no_worker) = (none, none, false)
}

fn work_out(plan: Plan) -> Forecast {
  world = game.world
  loop {
    answer = await worker.run(() => forecasts.with_plan(world, plan))
    @has_no_worker = answer is none
    if answer is some(forecast) { return forecast }
    await sleep(3s)
  }
}
