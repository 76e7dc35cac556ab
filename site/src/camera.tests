import ./rules/hexes

fn is_near(a: Vec2, b: Vec2) -> Bool { (a - b).length() < 0.001 }

test "a wide window shows the whole map, and can't be dragged or zoomed away from it" {
  var camera = Camera(1060.0, 652.0)
  camera.follow(Motion { x: 10.0, y: 10.0, dx: 500.0, dy: -500.0, scale: 0.5 })
  expect is_near(camera.to_world(0.0, 116.0), vec2(0, 0))
  expect is_near(camera.to_world(1060.0, 116.0), vec2(layout.width, 0))
}

test "zooming keeps the point under the pointer, and dragging stops at the edge" {
  var camera = Camera(1060.0, 652.0)
  before = camera.to_world(300.0, 400.0)
  camera.follow(Motion { x: 300.0, y: 400.0, scale: 3.0 })
  expect is_near(camera.to_world(300.0, 400.0), before) and camera.shown().size.x < 9
  camera.follow(Motion { x: 300.0, y: 400.0, dx: 9000.0 })
  expect camera.shown().top_left.x == 0
}

test "a phone starts near enough to see the ponds" {
  shown = Camera(390.0, 800.0).shown()
  expect shown.top_left.x < 2 and 7 < shown.size.x < 12
}

test "a window that's resized keeps its zoom, or else goes on showing the whole map" {
  var zoomed = Camera(1060.0, 652.0), whole = Camera(1060.0, 652.0)
  zoomed.follow(Motion { x: 300.0, y: 400.0, scale: 3.0 })
  corner = zoomed.shown().top_left
  zoomed.resize(1060.0, 600.0)
  whole.resize(1060.0, 600.0)
  expect is_near(zoomed.shown().top_left, corner) and whole == Camera(1060.0, 600.0)
}

test "any cell can be brought into view, at any zoom" {
  var camera = each(Camera(1060.0, 652.0), Camera(390.0, 800.0))
  camera.follow(Motion { x: 300.0, y: 400.0, scale: each(1.0, 3.0, 99.0) })
  for cell in 0..hexes.count {
    camera.follow(camera.motion_to_show(layout.center(cell)))
    (x, y) = camera.to_screen(layout.center(cell))
    expect 0.0 < x < camera.width and 0.0 < y < camera.height
  }
}

test "a map that was moved out from under the plan goes back when the plan closes" {
  closed = each(Camera(320.0, 568.0), Camera(568.0, 320.0))
  var camera = copy closed
  camera.set_planning(true)
  expect camera.place == closed.place
  camera.follow(Motion { x: 100.0, y: 100.0, dy: -60.0 })
  expect camera.place.y < closed.place.y - 59.0
  camera.set_planning(false)
  expect is_near(camera.shown().top_left, closed.shown().top_left)
}
