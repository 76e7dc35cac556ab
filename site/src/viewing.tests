// What a page test sees: where things are in the picture, and the colors that are drawn there.
import shading { Vec2, vec2 }
import test_tabs { BrowserTab, TestColor, css, wait }
import ./rules/hexes
import ./rules/ledger { Caravan }
import ./rules/world { World }
import ./scene/herd
import ./scene/layout
import ./scene/tracks

// In a window of 1060 by 652, a cell is 40 pixels wide and the map's top edge is 116 pixels down.
pub fn on_screen(point: Vec2) -> (F64, F64) { (F64(point.x) * 40.0, F64(point.y) * 40.0 + 116.0) }

pub fn pixel(x: Int, y: Int) -> Vec2 { vec2(F32(x), F32(y - 116)) / 40 }

pub fn middle_of(column: Int, row: Int) -> Vec2 { layout.center(hexes.at(column, row)) }

// A test's GPU is slow, so it draws only when there's something to look at.
pub fn draw(tab: BrowserTab) {
  tab.set_gpu_drawing(true)
  wait(500ms)
  tab.set_gpu_drawing(false)
}

pub fn color_at(tab: BrowserTab, point: Vec2) -> TestColor {
  (x, y) = on_screen(point)
  tab.color_at(css("canvas"), x, y)
}

pub fn brightness(color: TestColor) -> Int { (color.r + color.g + color.b) / 3 }

pub fn is_sandy(color: TestColor) -> Bool { color.r > color.g + 10 and color.g > color.b + 15 }

pub fn is_blue(color: TestColor) -> Bool { color.b > color.r + 40 }

// The colors at points a tenth of a cell apart, in a square around `middle`.
pub fn colors_around(tab: BrowserTab, middle: Vec2, reach: Int = 2) -> List<TestColor> {
  var colors = List<TestColor>()
  for y in -reach..=reach {
    for x in -reach..=reach {
      colors.push(color_at(tab, middle + vec2(F32(x), F32(y)) * 0.1))
    }
  }

  colors
}

pub fn is_green(color: TestColor) -> Bool { color.g > color.r and color.g > color.b + 20 }

pub fn is_ice(color: TestColor) -> Bool {
  color.b > 215 and color.g > 150 and color.b > color.r + 30
}

pub fn longest_on_the_move(world: World) -> Caravan {
  moving = world.ledger.caravans.filter(it => not it.journey.is_resting())
  moving.max_by(it => it.camels) else panic("nobody is on the move")
}

// Where the rules have a caravan's driver, as an hour begins.
pub fn driver_of(caravan: Caravan, world: World) -> Vec2 {
  herd.place_of(caravan.journey, tracks.waypoints(world.land), 0)
}
