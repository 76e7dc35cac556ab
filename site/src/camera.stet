// Which part of the world the window shows. Positions on the screen are in CSS pixels.
import shading { Camera2d, Vec2, vec2 }
import extra/gestures { Motion, Placement }
import ./scene/layout

// This much can be seen: the map, the sky over it, and room underneath for the tools.
const sky_height = 2.9
const whole_width = F64(layout.width)
const whole_height = F64(layout.height) + 4.3

const closest_scale = 220.0

pub data Camera {
  width: F64 = 0.0,
  height: F64 = 0.0,
  place: Placement = Placement {},
  is_planning: Bool = false,
}

// A wide window starts with the whole map. A tall one would make that too small, and so starts at
// the ponds.
pub fn Camera.new(width: F64, height: F64) -> Camera {
  var camera = Camera { width, height }
  scale = if width < height { height / whole_height * 0.85 } else { camera.farthest_scale() }
  camera.place = Placement { x: -scale * 1.2, y: 0.0, scale }
  camera.keep_in_sight()
  camera
}

// A view that's zoomed in is kept, unless the window has been turned on its side.
pub fn Camera.resize(edit self, width: F64, height: F64) {
  is_zoomed = @width > 0.0 and @place.scale > @farthest_scale()
  if is_zoomed and (width < height) == (@width < @height) {
    (@width, @height) = (width, height)
    @follow(Motion { x: 0.0, y: 0.0 })
  } else {
    self = Camera(width, height)
  }
}

pub fn Camera.set_planning(edit self, is_planning: Bool) {
  @is_planning = is_planning
  @keep_in_sight()
}

// About how much of a small window's right side and bottom the open plan covers, as style.css lays
// it out. The map can be moved that much further, so that every cell can be worked on.
fn Camera.covered(self) -> (F64, F64) {
  if not @is_planning { return (0.0, 0.0) }
  if @height <= 480.0 and @width > 480.0 { return (260.0, 80.0) }
  (0.0, if @width <= 1000.0 { min(280.0, @height) } else { 0.0 })
}

fn Camera.farthest_scale(self) -> F64 { min(@width / whole_width, @height / whole_height) }

pub fn Camera.follow(edit self, motion: Motion) {
  @place.follow(
    motion,
    min_scale: @farthest_scale(),
    max_scale: max(closest_scale, @farthest_scale()),
  )
  @keep_in_sight()
}

// The least motion that brings a point to the middle of the window, clear of the panels.
pub fn Camera.motion_to_show(self, point: Vec2) -> Motion {
  (x, y) = @to_screen(point)
  (width, height) = (@width - @covered().0, @height - @covered().1)
  (goal_x, goal_y) = (x.clamp(width * 0.2, width * 0.8), y.clamp(height * 0.3, height * 0.55))
  Motion { x: goal_x, y: goal_y, dx: goal_x - x, dy: goal_y - y }
}

fn Camera.keep_in_sight(edit self) {
  sky = sky_height * @place.scale
  (right, bottom) = @covered()
  @place.x = within(@place.x, @width - whole_width * @place.scale, right)
  @place.y = within(@place.y - sky, @height - whole_height * @place.scale, bottom) + sky
}

// What fits in the window is centered, and what doesn't has to cover it.
fn within(edge: F64, room: F64, slack: F64) -> F64 {
  (least, most) = if room >= 0.0 { (room / 2.0, room / 2.0) } else { (room, 0.0) }
  edge.clamp(least - slack, most)
}

pub fn Camera.to_world(self, x: F64, y: F64) -> Vec2 {
  (world_x, world_y) = @place.point_under(x, y)
  vec2(F32(world_x), F32(world_y))
}

pub fn Camera.to_screen(self, point: Vec2) -> (F64, F64) {
  (@place.x + F64(point.x) * @place.scale, @place.y + F64(point.y) * @place.scale)
}

pub fn Camera.shown(self) -> Camera2d {
  top_left = @to_world(0.0, 0.0)
  Camera2d { top_left, size: @to_world(@width, @height) - top_left }
}
