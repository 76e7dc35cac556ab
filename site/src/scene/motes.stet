// Small things that fall through the air: drips from the ice, and coins at a sale.
import shading { Quad, Rgb, Rgba, Vec2, direction, random, saturate, smoothstep, srgb, vec2 }
import ../rules/ledger { Caravan }
import ../rules/melting { kilogram }
import ../rules/world { Event }
import ./herd { Herd }
import ./layout
import ./light { Light }

const meltwater = srgb(0x58c4ff)
const coin = srgb(0xffe08a)
const gravity: F32 = 2.2
const grams_in_a_drip = F32(kilogram) * 0.45

// It falls until it's at `ground`, and lies there for what's left of its `life`, which is in hours.
pub data Mote { at: Vec2, velocity: Vec2, ground: F32, life: F32, radius: F32, color: Rgb }

pub type Motes { pub readonly all: List<Mote> = [], draws: Int = 0 }

pub fn Motes.new() -> Motes { Motes {} }

fn Motes.luck(edit self) -> F32 {
  @draws += 1
  random(@draws)
}

// A sale throws up a coin for every two pieces of silver.
pub fn Motes.hear(edit self, event: Event) {
  :sold(market, _, silver) = event else return
  bazaar = layout.center(market.cell)
  for _ in 0..min(silver / 2 + 3, 60) {
    velocity = direction(-1.2 - @luck() * 0.75) * (1.1 + @luck() * 1.1)
    ground = bazaar.y + @luck() * 0.3
    @all.push(Mote {
      at: bazaar - vec2(0, 0.2),
      velocity,
      ground,
      life: 2.4,
      radius: 0.045,
      color: coin,
    })
  }
}

// Each camel drips as fast as its share of the load is melting.
pub fn Motes.drip(edit self, caravan: Caravan, herd: Herd, hours: F32) {
  train = herd.trains.get(caravan.id) else return
  if caravan.journey.is_in_ice_house() { return }
  loss = caravan.ice - melting.after_hour(caravan.ice, caravan.journey.leg().heat)
  chance = F32(loss) / F32(max(caravan.camels, 1)) / grams_in_a_drip * hours
  for camel in train.walkers {
    if camel.is_driver or @luck() >= chance { continue }
    height = 0.34 - camel.pose.crouch * 0.16
    at = camel.at + vec2(@luck() * 0.26 - 0.13 - camel.heading * 0.04, -height)
    ground = camel.at.y + @luck() * 0.1
    @all.push(Mote {
      at,
      velocity: Vec2.zero(),
      ground,
      life: 1.5,
      radius: 0.024,
      color: meltwater,
    })
  }
}

pub fn Motes.step(edit self, hours: F32) {
  for edit mote in @all {
    mote.life -= hours
    if mote.at.y >= mote.ground { continue }
    mote.velocity.y += gravity * hours
    mote.at += mote.velocity * hours
    mote.at.y = min(mote.at.y, mote.ground)
  }

  @all.retain(mote => mote.life > 0)
}

// It's flattened once it has landed.
pub fn Mote.quad(self) -> Quad {
  stretch = if @at.y >= @ground { vec2(1.5, 0.7) } else { vec2(1, 1.25) }
  Quad.rectangle(@at, stretch * (@radius * 2.4), 0)
}

pub fn Mote.color_at(self, uv: Vec2, light: Light) -> Rgba {
  inside = smoothstep(0.5, 0.33, (uv - 0.5).length())
  (@color * (1 - light.darkness * 0.3)).with_alpha(inside * saturate(@life * 1.3))
}
