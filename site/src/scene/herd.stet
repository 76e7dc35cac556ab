// The caravans as the picture has them: each a driver, with a string of camels behind.
import shading { Rgb, Vec2, random, saturate, srgb, vec2 }
import ../rules/hexes { Cell }
import ../rules/journey { Journey }
import ../rules/ledger { Caravan }
import ../rules/markets { Market }
import ../rules/world { Event }
import ./amounts { one_if }
import ./art/figure { Figure }
import ./walker { Walker, ease }

const rope: F32 = 0.5
const walker_size: F32 = 0.34

// A caravan wears the color of the market that it's bound for.
const cloths: List<Rgb> = [srgb(0xd8323c), srgb(0xf2b632), srgb(0x8a4fd0)]

// The first walker is the driver.
pub data Train { market: Market, walkers: List<Walker> }

// `trains` is by caravan id. One whose journey is over stays until its last camel has gone in.
pub type Herd { pub readonly trains: Map<Int, Train> = Map() }

pub fn Herd.new() -> Herd { Herd {} }

pub fn Herd.hear(edit self, event: Event) {
  :combined(keeper, joiner) = event else return
  joining = @trains.swap_remove(joiner) else return
  if edit @trains.get(keeper) is some(train) { train.walkers.extend(joining.walkers[1..]) }
}

// Where a caravan's driver should be, when the present hour is `progress` of the way through.
pub fn place_of(journey: Journey, points: [Vec2], progress: F32) -> Vec2 {
  if journey.is_resting() { return points[journey.cell] }
  hours_left = journey.legs_ahead().find_where(leg => leg.stage == :reaching) else 0
  share = (F32(journey.hours_done) + progress) / F32(journey.hours_done + hours_left + 1)
  points[journey.cell].mix(points[journey.leg().cell], share)
}

pub fn Herd.step(edit self, caravans: [Caravan], points: [Vec2], progress: F32, hours: F32) {
  var campers = Map<Cell, Int>()
  for caravan in caravans {
    place = place_of(caravan.journey, points, progress)
    edit train =
      @trains.get_or_insert(caravan.id, Train { market: caravan.journey.market, walkers: [] })
    train.muster(caravan, place)
    train.carry(caravan, hours)
    if caravan.journey.is_resting() {
      edit taken = campers.get_or_insert(caravan.journey.cell, 0)
      train.camp(place, taken, hours)
      taken += train.walkers.size
    } else {
      train.march(place, hours)
    }
  }

  for id, edit train in @trains {
    if not caravans.any(caravan => caravan.id == id) {
      train.go_in(points[train.market.cell], hours)
    }
  }

  @trains.retain((_, train) => not train.walkers.is_empty())
}

fn Train.muster(edit self, caravan: Caravan, place: Vec2) {
  while @walkers.size <= caravan.camels {
    behind = vec2(F32(min(@walkers.size, 6)) * -rope * 0.85, 0.1)
    seed = random(caravan.id * 16 + @walkers.size)
    @walkers.push(Walker { at: place + behind, seed, is_driver: @walkers.is_empty() })
  }
}

// The ice comes off the camels while it's in an ice house.
fn Train.carry(edit self, caravan: Caravan, hours: F32) {
  share = F32(caravan.ice) / F32(max(caravan.camels, 1) * ledger.camel_load)
  for edit walker in @walkers {
    walker.presence = ease(walker.presence, 1, hours)
    walker.load =
      ease(walker.load, if caravan.journey.is_in_ice_house() { 0 } else { share }, hours)
  }
}

fn Train.march(edit self, place: Vec2, hours: F32) {
  var ahead = place
  for k, edit walker in @walkers {
    walker.approach(ahead, rope * saturate(F32(k) * 0.75), hours)
    walker.pose.crouch = ease(walker.pose.crouch, 0, hours * 2)
    ahead = walker.at
  }
}

// Everyone lies down in rows, from `first_spot` on, so that two caravans can share a camp.
fn Train.camp(edit self, place: Vec2, first_spot: Int, hours: F32) {
  for k, edit walker in @walkers {
    (row, seat) = ((first_spot + k) / 4, (first_spot + k) % 4)
    across = (F32(seat / 2) + 0.5) * F32(1 - seat % 2 * 2) * 0.5 + F32(row % 2) * 0.18
    spot = place + vec2(across, 0.12 + F32(row) * 0.24 + walker.seed * 0.08)
    walker.approach(spot, 0, hours)
    walker.pose.crouch = ease(walker.pose.crouch, one_if((spot - walker.at).length() < 0.02), hours)
  }
}

// They file into the bazaar, and vanish. So does a caravan whose ice has all melted, where it is.
fn Train.go_in(edit self, bazaar: Vec2, hours: F32) {
  is_empty = @walkers.all(walker => walker.load < 0.01)
  for edit walker in @walkers {
    walker.approach(bazaar, 0, hours * 0.6)
    if is_empty or (bazaar - walker.at).length() < 0.15 { walker.presence -= hours * 3 }
  }

  @walkers.retain(walker => walker.presence > 0)
}

// The caravan that has a camel or a driver nearest to a point, if any is close.
pub fn Herd.caravan_near(self, point: Vec2) -> Int? {
  underfoot = point + vec2(0, walker_size * 0.7)
  distances = @trains.map((id, train) => (id, train.distance_to(underfoot)))
  (id, distance) = try distances.min_by(it => it.1)
  if distance < 0.6 { id } else { none }
}

fn Train.distance_to(self, point: Vec2) -> F32 {
  @walkers.map(walker => (walker.at - point).length()).min() else 99
}

pub fn Herd.figures(self) -> List<Figure> {
  var figures = List<Figure>()
  for _, train in @trains {
    for walker in train.walkers {
      figures.push(Figure {
        kind: if walker.is_driver { :driver } else { :camel },
        foot: walker.at,
        size: walker_size * max(walker.presence, 0.01),
        seed: walker.seed,
        heading: walker.heading,
        amount: walker.load,
        pose: walker.pose,
        cloth: cloths[Int(train.market)],
      })
    }
  }

  figures
}
