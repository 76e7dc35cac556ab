// The caravan that the player has picked out.
import shading { Vec2 }
import ./game
import ./rules/ledger { Caravan }
import ./rules/world { Event }
import ./scene/herd { Herd }

var id: Int? = none

// Only the picture knows where the camels are, so a tap waits here for the next frame.
var tapped: List<Vec2> = []

pub live caravan: Caravan? = game.world.ledger.caravans.first_where(it => @id == it.id)

// The first of these points that has a caravan near it wins.
pub fn pick_at(points: [Vec2]) { @tapped = points }

pub fn stop() { @id = none }

// Goes through the caravans in turn, for someone at the keyboard.
pub fn pick_next() {
  ids = game.world.ledger.caravans.map(it => it.id)
  @id = if ids.first_where(it => it > (@id else 0)) is some(next) { next } else { ids.first() }
}

// When the caravan joins another, that one is followed in its place.
pub fn keep_up(herd: Herd, events: [Event]) {
  if not @tapped.is_empty() {
    @id = @tapped.filter_map(point => herd.caravan_near(point)).first()
    @tapped = []
  }

  for event in events {
    if event is :combined(keeper, joiner) and @id == joiner { @id = keeper }
  }
}
