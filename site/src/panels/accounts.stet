// Where all the ice is.
import ../game

pub view Accounts() {
  live kilograms = game.world.ledger.accounts().in_kilograms()

  <section class="accounts panel" aria-label="Accounts">
    <h2>"{@kilograms.total().with_commas()} kg of ice made"</h2>
    <div class="bar">
      <i class="stored" style.flex-grow={@kilograms.stored}></i>
      <i class="carried" style.flex-grow={@kilograms.carried}></i>
      <i class="sold" style.flex-grow={@kilograms.sold}></i>
      <i class="melted" style.flex-grow={@kilograms.melted}></i>
    </div>
    <dl>
      <div class="stored"><dt>"Stored"</dt><dd>{@kilograms.stored.with_commas()}</dd></div>
      <div class="carried"><dt>"Carried"</dt><dd>{@kilograms.carried.with_commas()}</dd></div>
      <div class="sold"><dt>"Sold"</dt><dd>{@kilograms.sold.with_commas()}</dd></div>
      <div class="melted"><dt>"Melted"</dt><dd>{@kilograms.melted.with_commas()}</dd></div>
    </dl>
  </section>
}
