import test_tabs { BrowserTab }
import ../playing { build_ice_house, draw_road, open_planning, use_tool }
import ../viewing { brightness, color_at, draw, middle_of }

table mark_of(r: Int, g: Int, b: Int) -> Str {
  60..=95   | 175..=205 | 240..=255 => "planned"
  240..=255 | 105..=140 | 200..=230 => "unused"
  225..=255 | 45..=75   | 45..=75   => "cleared"
  else                              => ""
}

// These are on the long road, the short one, the palms' outer ring, the ice house's ring, the old
// ice house's cell, the old road and an old pond.
fn marks(tab: BrowserTab) -> List<Str> {
  [
    middle_of(12, 4) + vec2(0.25, 0),
    middle_of(21, 0) + vec2(0.25, 0),
    middle_of(22, 3) + vec2(0.54, 0),
    middle_of(12, 11) + vec2(0, 0.28),
    middle_of(6, 6) + vec2(0, 0.1),
    middle_of(6, 10).mix(middle_of(6, 11), 0.75),
    middle_of(3, 10) + vec2(0, 0.1),
  ].map(point => {
    color = color_at(tab, point)
    mark_of(color.r, color.g, color.b)
  })
}

test "the plan's roads, works, clearings and unused things are drawn, until it's put aside"
    with test_tabs {
  set_time_limit(12m)
  dome = middle_of(12, 11) - vec2(0, 0.9)
  tab = open_planning()
  draw_road(tab, 4, 7, 19)
  draw_road(tab, 0, 20, 22)
  use_tool(tab, "Palms", 22, 3)
  build_ice_house(tab)
  use_tool(tab, "Clear", 6, 6)
  use_tool(tab, "Clear", 6, 10)
  use_tool(tab, "Clear", 3, 10)
  tab.click("Look")
  draw(tab)
  expect marks(tab) == ["planned", "unused", "unused", "planned", "cleared", "cleared", "cleared"]
  ghost = brightness(color_at(tab, dome))

  tab.click("Put aside")
  draw(tab)
  expect marks(tab) == ["", "", "", "", "", "", ""]
  salt = brightness(color_at(tab, dome))

  build_ice_house(tab)
  draw(tab)
  expect brightness(color_at(tab, dome)) + 10 < ghost < salt - 10
}
