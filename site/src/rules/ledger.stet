// All the ice in the world. Other modules can change it only through these methods, so its rule
// holds whatever they do.
import json { Json }
import ./hexes { Cell }
import ./itineraries { Company }
import ./journey { Journey }
import ./melting { Grams, kilogram }

pub const camel_load = 140 * kilogram
pub const most_camels = 9

pub data Caravan { id: Int, ice: Grams, camels: Size, journey: Journey }

pub fn can_combine(a: Caravan, b: Caravan) -> Bool {
  a.id != b.id and a.journey.market == b.journey.market and a.camels + b.camels <= most_camels
}

// The rule for combining, apart from where the two are. It's written out here for the proofs, so
// that a slip in the code that looks for such pairs isn't made in the rule too.
pub spec fn suit_each_other(a: Caravan, b: Caravan) -> Bool {
  a.id != b.id and a.journey.market == b.journey.market and a.camels + b.camels <= 9
}

pub spec fn may_combine(a: Caravan, b: Caravan) -> Bool {
  suit_each_other(a, b)
    and a.journey.cell == b.journey.cell
    and a.journey.is_standing()
    and b.journey.is_standing()
}

// `sheets` has the ice that lies on each cell's pond.
pub type Ledger {
  pub readonly sheets: List<Grams> = List.filled(hexes.count, 0),
  pub readonly caravans: List<Caravan> = [],
  pub readonly made: Grams = 0,
  pub readonly sold: Grams = 0,
  pub readonly melted: Grams = 0,
  pub readonly next_id: Int = 1,
} where sheets.size == hexes.count
  // Every gram that was ever made is on a pond, with a caravan, sold or melted.
  claim @made == @sheets.sum() + @caravans.sum(ice_of) + @sold + @melted

  // A caravan has camels enough for its ice, so a limit on camels is a limit on the stack.
  claim every caravan in @caravans { caravan.ice <= caravan.camels * camel_load }

  // No two caravans share an id, and the oldest comes first.
  // allow(slow-guard): a save has a hundred or so caravans at most, and is read once.
  claim every k, caravan in @caravans {
    caravan.id < @next_id and every earlier in 0..k { @caravans[earlier].id < caravan.id }
  }

  // What's been made, sold or melted stays so.
  claim every method {
    @made >= old @made and @sold >= old @sold and @melted >= old @melted
  }

// A ledger that's read from a save is checked against those claims, so its ice adds up too.
pub Ledger is Json

fn ice_of(caravan: Caravan) -> Int { caravan.ice }

// All the ice is where it was, and bound for the same markets. Only itineraries may differ.
pub spec fn has_same_ice(a: Ledger, b: Ledger) -> Bool {
  (a.made, a.sold, a.melted) == (b.made, b.sold, b.melted)
    and a.sheets == b.sheets
    and a.caravans.size == b.caravans.size
    and every k, caravan in a.caravans {
      caravan == Caravan { ..b.caravans[k], journey: caravan.journey }
        and (caravan.journey == b.caravans[k].journey
          or caravan.journey.takes_over_from(b.caravans[k].journey))
    }
}

pub fn Ledger.new() -> Ledger { Ledger {} }

// This is the only way that ice comes into the world.
pub fn Ledger.freeze(edit self, pond: Cell, ice: Grams) {
  claim @made == old @made + ice and @sheets[pond] == old @sheets[pond] + ice

  @sheets[pond] += ice
  @made += ice
}

// Loads all of a pond's ice onto a new caravan.
pub fn Ledger.load(edit self, take journey: Journey) {
  proved require journey.hours_done == 0 and journey.decided_for == @sheets[journey.cell]
  proved require journey.choice.itinerary.company is none
  claim (@made, @sold, @melted) == old (@made, @sold, @melted)
  claim @caravans.last()?.ice == (old @sheets)[journey.cell] and @sheets[journey.cell] == 0

  ice = replace(edit @sheets[journey.cell], 0)
  @caravans.push(Caravan { id: @next_id, ice, camels: ice.ceil_div(camel_load), journey })
  @next_id += 1
}

// Takes a caravan through one hour of its itinerary, and returns what melted.
pub fn Ledger.pass_hour(edit self, index: Size) -> Grams {
  claim (@made, @sold) == old (@made, @sold) and @melted == old @melted + result
  claim @caravans[index].ice == old @caravans[index].ice - result
  claim @caravans[index].ice
    == old melting.after_hour(@caravans[index].ice, @caravans[index].journey.leg().heat)

  edit caravan = @caravans[index]
  drips = caravan.ice - melting.after_hour(caravan.ice, caravan.journey.leg().heat)
  caravan.ice -= drips
  caravan.journey.pass_hour()
  @melted += drips
  drips
}

// Whether a real caravan, which this one may combine with, is due to bring it just this company.
pub spec fn Ledger.is_on_its_way(self, company: Company, host: Caravan) -> Bool {
  any other in @caravans {
    suit_each_other(host, other)
      and other.journey.will_bring(company, host.journey.cell, other.ice)
      and not is_forestalled(@caravans, host, other, company.hours)
  }
}

// A third load is in the way at some hour only if it will then be standing where one of the two is.
// It doesn't count if either is partway through a walk toward that cell.
spec fn is_in_the_way(third: Caravan, host: Caravan, guest: Caravan, hour: Int) -> Bool {
  third.id != host.id and third.id != guest.id and any cell: Cell {
    third.journey.will_stand_in(hour, cell)
      and ((suit_each_other(third, host) and host.journey.cell == cell)
        or (suit_each_other(third, guest) and guest.journey.will_stand_in(hour, cell)))
  }
}

// Whether a third caravan is due to stand with one of these two, and so join it, in the `hours`
// that the host would wait for the guest. Then they'd meet with other loads than they have now, or
// have no room for each other.
pub fn is_forestalled(caravans: [Caravan], host: Caravan, guest: Caravan, hours: Size) -> Bool {
  claim result == any third in caravans {
    any hour in 1..=hours { is_in_the_way(third, host, guest, hour) }
  }

  for third in caravans {
    if third.id == host.id or third.id == guest.id { continue }
    for hour in 1..=hours {
      cell = third.journey.stands_in(hour) else continue
      if can_combine(third, host) and host.journey.cell == cell { return true }
      if can_combine(third, guest) and guest.journey.stands_in(hour) == cell { return true }
    }
  }

  false
}

// Gives a standing caravan a new itinerary, which has to have been made for its own load, where it
// is and when. So a caravan never jumps, changes its market, or rests on what another expects.
pub fn Ledger.steer(edit self, index: Size, take journey: Journey) {
  require index < @caravans.size
  proved require journey.takes_over_from(@caravans[index].journey)
  proved require journey.decided_for == @caravans[index].ice
  proved require if journey.choice.itinerary.company is some(company) {
    @is_on_its_way(company, @caravans[index])
  }

  claim (@made, @sold, @melted) == old (@made, @sold, @melted)
  claim @caravans[index] == Caravan { ..old @caravans[index], journey }

  @caravans[index].journey = journey
}

// Moves a later caravan's ice and camels to an earlier one.
pub fn Ledger.combine(edit self, keeper: Size, joiner: Size) {
  require keeper < joiner < @caravans.size
  proved require may_combine(@caravans[keeper], @caravans[joiner])
  claim @caravans[keeper].ice == old (@caravans[keeper].ice + @caravans[joiner].ice)

  // Combining makes no ice, and loses none.
  claim @caravans.sum(ice_of) == (old @caravans).sum(ice_of)
  claim (@made, @sold, @melted) == old (@made, @sold, @melted)

  joined = @caravans.remove(joiner)
  @caravans[keeper].ice += joined.ice
  @caravans[keeper].camels += joined.camels
}

// Ends a journey at its market.
pub fn Ledger.sell(edit self, index: Size) {
  require @caravans[index].journey.has_arrived()
  claim (@made, @melted) == old (@made, @melted) and @sold == old (@sold + @caravans[index].ice)

  @sold += @caravans.remove(index).ice
}

// Ends the journey of a caravan that has nothing left to carry.
pub fn Ledger.disband(edit self, index: Size) {
  require @caravans[index].ice == 0
  claim (@made, @sold, @melted) == old (@made, @sold, @melted)

  _ = @caravans.remove(index)
}

// Where the ice is, as the page shows it. It's stored while it lies on a pond or in an ice house.
pub data Accounts { stored: Int, carried: Int, sold: Int, melted: Int }

pub fn Accounts.total(self) -> Int { @stored + @carried + @sold + @melted }

spec fn ice_in_house(caravan: Caravan) -> Int {
  if caravan.journey.is_in_ice_house() { caravan.ice } else { 0 }
}

pub fn Ledger.accounts(self) -> Accounts {
  claim result.total() == @made and result.sold == @sold and result.melted == @melted
  claim result.stored >= 0 and result.carried >= 0
  claim result.stored == @sheets.sum() + @caravans.sum(ice_in_house)

  var accounts = Accounts { stored: @sheets.sum(), carried: 0, sold: @sold, melted: @melted }
  for index, caravan in @caravans {
    invariant accounts.total() == @made - @caravans[index..].sum(ice_of)

    if caravan.journey.is_in_ice_house() {
      accounts.stored += caravan.ice
    } else {
      accounts.carried += caravan.ice
    }
  }

  accounts
}

// The odd grams all go with the melted ice, so that the figures on the page still add up.
pub fn Accounts.in_kilograms(self) -> Accounts {
  claim result.total() == @total() / kilogram
  claim result.stored == @stored / kilogram and result.carried == @carried / kilogram
  claim result.sold == @sold / kilogram

  (stored, carried, sold) = (@stored / kilogram, @carried / kilogram, @sold / kilogram)
  Accounts { stored, carried, sold, melted: @total() / kilogram - stored - carried - sold }
}
