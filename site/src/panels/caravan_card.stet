// What the followed caravan is doing, and why.
import icons { Icon }
import ../following
import ../game
import ../rules/ledger { Caravan }
import ../words

pub view CaravanCard(caravan: Caravan) {
  <section class="caravan panel {caravan.journey.market.name}" aria-label="Caravan">
    <header>
      <h2>"{words.weight(caravan.ice)} for {caravan.journey.market.label}"</h2>
      <button class="ghost icon small" aria-label="Close" on.click={following.stop()}>
        <Icon name={icons.x}/>
      </button>
    </header>
    <p class="doing">{words.doing(caravan.journey, game.world.hour)}</p>
    <p class="outlook">{words.outlook(caravan.journey, game.world.hour)}</p>
    <p class="legend">
      "Its way is "
      <i class="cool">"cool"</i> ", "
      <i class="warm">"warm"</i>
      " or "
      <i class="hot">"hot"</i>
      ", with a ring at each rest."
    </p>
  </section>
}
