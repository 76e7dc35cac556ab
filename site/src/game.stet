// The game that's being played, and its clock.
import router
import ./planning
import ./rules/building { Order, Refusal }
import ./rules/opening
import ./rules/plans { Holdup, Plan }
import ./rules/saves { Game }
import ./rules/world { Event }
import ./scene/scene { Tick }
import ./shelf

const seconds_per_hour = 1.25

pub table Speed | label: Str | factor: F64 {
  paused        | "Pause"    | 0.0
  normal        | "Play"     | 1.0
  fast          | "Hurry"    | 4.0
}

pub var world = opening.new_world()
pub var plan = Plan {}
pub var speed = Speed.normal

// How far the picture has got through the world's present hour, from 0.0 to 1.0.
pub var progress = 0.0

// This counts the times that one world has been put in place of another.
pub var beginnings = 0

// Without a save, what the player has built would go with the page.
task ask_before_leaving {
  run while shelf.has_failed and @world.land != opening.old_land()

  await router.ask_before_leaving("Leave, and lose all that you've built?")
}

pub fn begin(take next: Game, chosen: Speed) {
  (@world, @plan) = (next.world, next.plan)
  @speed = chosen
  @progress = 0.0
  @beginnings += 1
}

pub fn save() { shelf.put(saves.write(@world, @plan)) }

pub fn set_speed(chosen: Speed) { @speed = chosen }

// What came of something that the player asked for. Only `:done` changes the game.
pub type Outcome<Why> = done | refused(Why) | in_another_tab

// A road is many orders, which are carried out together or not at all, and saved once.
pub fn obey(orders: [Order]) -> Outcome<Refusal> {
  if not shelf.still_holds() { return :in_another_tab }
  if orders.is_empty() { return :done }
  if @world.obey_all(orders) is some(refusal) { return :refused(refusal) }
  save()
  :done
}

// Returns false, and changes nothing, if another tab has the game.
pub fn set_plan(next: Plan) -> ignorable Bool {
  claim identical(@world, old @world)
  claim @plan == if result { next } else { old @plan }
  claim if result { shelf.still_holds returned true }

  if not shelf.still_holds() { return false }
  if next != @plan {
    @plan = next
    save()
  }

  true
}

// One save has both the built world and the emptied plan, so it can't be built twice.
pub fn build_plan() -> Outcome<Holdup> {
  // It's built whole, or not at all.
  claim (identical(@world, old @world) and @plan == old @plan)
    or (identical(some(@world), (old @plan).built_in(old @world)) and @plan.is_empty())
  claim if @plan != old @plan { shelf.still_holds returned true }

  var built = copy @world
  if @plan.build_in(edit built) is some(holdup) { return :refused(holdup) }
  if not shelf.still_holds() { return :in_another_tab }
  (@world, @plan) = (built, Plan {})
  save()
  :done
}

pub fn advance(seconds: F64) -> Tick {
  is_running = shelf.still_holds() and not planning.is_open
  hours = if is_running { seconds * @speed.factor / seconds_per_hour } else { 0.0 }
  var events = List<Event>()
  @progress += hours
  while @progress >= 1.0 {
    @progress -= 1.0
    events.append(@world.pass_hour())
    save()
  }

  Tick { seconds, hours, progress: @progress, events }
}
