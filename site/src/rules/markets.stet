// The towns that buy ice. A far one pays more, and any pays less while it has plenty.
import ./hexes { Cell }
import ./melting { Grams, kilogram }

// `top_price` is in silver for 100 kg. It's halved when the town's glut equals its `appetite`.
pub table Market | label: Str         | cell: Cell      | top_price: Int | appetite: Grams {
  anar           | "Anar"             | hexes.at(8, 12) | 7              | 400 * kilogram
  qaleh          | "Qaleh"            | hexes.at(16, 2) | 12             | 900 * kilogram
  city           | "The Distant City" | hexes.at(22, 8) | 20             | 3000 * kilogram
}

// `glut` is the ice that a town has bought lately, and `bought` is all that it ever has.
pub data Demand { glut: Grams = 0, bought: Grams = 0 }

// The silver that a market pays for a load, when it already has `glut`.
pub fn Market.offer(self, ice: Grams, glut: Grams) -> Size {
  ice * @top_price * @appetite / ((@appetite + glut) * 100 * kilogram)
}

// Returns the silver that's paid.
pub fn Demand.buy(edit self, market: Market, ice: Grams) -> Size {
  silver = market.offer(ice, @glut)
  @glut += ice
  @bought += ice
  silver
}

// A town works through half of its glut in about a day.
pub fn Demand.pass_hour(edit self) { @glut -= @glut.ceil_div(36) }

// A town never pays more for having plenty, or less for a larger load.
pub proof fn prices_are_fair(market: Market, less: Grams, more: Grams, other: Grams) {
  require less <= more
  claim market.offer(other, more) <= market.offer(other, less)
  claim market.offer(less, other) <= market.offer(more, other)
}
