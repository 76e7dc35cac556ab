import ../rules/opening
import ../rules/world { World }
import ./tracks

// Plays an hour, as eight frames.
fn play_hour(edit herd: Herd, edit world: World) {
  for event in world.pass_hour() { herd.hear(event) }
  points = tracks.waypoints(world.land)
  for frame in 0..8 {
    herd.step(world.ledger.caravans, points, F32(frame) / 8, 0.125)
  }
}

test "each caravan is shown with all its camels, near where the rules have it" {
  var herd = Herd(), world = opening.new_world()
  for _ in 0..10 * 24 {
    play_hour(edit herd, edit world)
    for caravan in world.ledger.caravans {
      walkers = herd.trains.get(caravan.id)?.walkers else panic("a caravan isn't shown")
      expect walkers.count(it => not it.is_driver) == caravan.camels and walkers[0].is_driver
      place = place_of(caravan.journey, tracks.waypoints(world.land), 0.875)
      expect (walkers[0].at - place).length() < 1.6
    }

    // Those whose journeys are over don't linger.
    expect herd.trains.size <= world.ledger.caravans.size + 5
  }
}

test "the blocks dwindle with the load, and come off in an ice house" {
  var herd = Herd(), world = opening.new_world(), unloaded = 0, smallest: F32 = 1
  for _ in 0..7 * 24 {
    play_hour(edit herd, edit world)
    for caravan in world.ledger.caravans {
      load = herd.trains.get(caravan.id)?.walkers.last()?.load else panic("a caravan isn't shown")
      if caravan.journey.is_in_ice_house() {
        expect load < 0.03
        unloaded += 1
      } else {
        expect (load - F32(caravan.ice) / F32(caravan.camels * ledger.camel_load)).abs() < 0.08
        smallest = min(smallest, load)
      }
    }
  }

  expect unloaded > 0 and smallest < 0.5
}
