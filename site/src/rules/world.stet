// The whole ice trade. Two things change it: `World.pass_hour`, in world/hours.stet, and
// `World.obey`, in world/orders.stet. This file has what holds of it at all times.
import json { Json }
import ./building { Order, Refusal }
import ./hexes { Cell }
import ./itineraries { Company, Itinerary }
import ./journey { Journey }
import ./land { Land }
import ./ledger { Caravan, Ledger, can_combine, is_forestalled }
import ./markets { Demand, Market }
import ./melting { Grams }
import ./milestones { Milestone }
import ./plans { Plan }
import ./routes { Guide, Start }
import ./tallies { stays_refused, tally }
import ./verges { Verges }
import ./weather { Hour }

part world/hours, world/selling, world/steering, world/orders, world/pond_proof, world/saving

// `guide` is none from when the land is changed until it's surveyed again, by the next hour.
pub type World {
  pub readonly hour: Hour = 0,
  pub readonly land: Land,
  pub readonly ledger: Ledger = Ledger(),
  pub readonly verges: Verges = Verges {},
  pub readonly silver: Size,
  demands: List<Demand> = Market.all.map(_ => Demand {}),
  guide: Frozen<Guide>? = none,
}
  // No caravan is steered by a survey of land that has since changed.
  claim if @guide is some(guide) { guide.value == Guide(@land) }
  claim if @guide is some(guide) {
    every cell: Cell {
      guide.is_ice_house(cell) == @land.has(:ice_house, cell)
        and guide.resting_cover(cell) == @land.resting_cover(cell)
    }
  }

  // Every caravan keeps the world's time, and so melts in the weather that the page shows.
  claim every caravan in @ledger.caravans { caravan.journey.now() == @hour }

  claim @demands.size == Market.all.size

  // The towns have bought just the ice that the ledger counts as sold.
  claim @demands.sum(demand => Int(demand.bought)) == @ledger.sold

// Things that happened in an hour, which the picture and the page may want to show.
pub type Event =
  | combined(keeper: Int, joiner: Int)
  | sold(market: Market, ice: Grams, silver: Size)
  | reached(Milestone)

pub fn World.new(take land: Land, silver: Size) -> World { World { land, silver } }

// This is for a forecast, which builds what the player can't yet pay for.
pub fn World.with_silver(self, silver: Size) -> World { World { ..self, silver } }

pub fn World.demand(self, market: Market) -> Demand { @demands[Int(market)] }

// Each resting load has the cover that's really over it, and each that's counted as stored is in
// a real ice house.
pub spec fn is_really_covered(journey: Journey, land: Land) -> Bool {
  (if journey.is_resting() { journey.leg().cover == land.resting_cover(journey.cell) })
    and journey.is_in_ice_house() == (journey.is_resting() and land.has(:ice_house, journey.cell))
}
