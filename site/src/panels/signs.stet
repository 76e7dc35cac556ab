// Each market's name and price, on a sign beside it.
import shading { Vec2, vec2 }
import ../game
import ../rules/markets { Market }
import ../rules/melting { kilogram }
import ../scene/layout
import ../stage

// The signs keep clear of the ways that caravans come in by.
table offset(market: Market) -> Vec2 {
  :anar  => vec2(0.5, -2.5)
  :qaleh => vec2(3, -2.3)
  :city  => vec2(1.1, -3.7)
}

pub view Signs() {
  for market in Market.all { <Sign market={market}/> }
}

view Sign(market: Market) {
  live place = stage.camera.to_screen(layout.center(market.cell) + offset(market))
  live price = market.offer(100 * kilogram, game.world.demand(market).glut)

  <div class="sign {market.name}" style.left="{@place.0}px" style.top="{@place.1}px">
    <strong>{market.label}</strong>
    <small>"{@price} silver per 100 kg"</small>
  </div>
}
