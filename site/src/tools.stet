// The tool in the player's hand, and what it does.
import shading { Vec2 }
import widgets/toasts
import ./draft { Draft, Drag }
import ./following
import ./game
import ./planning
import ./rules/building { Order, Refusal }
import ./rules/hexes { Cell }
import ./rules/land { Land, Work }
import ./rules/terrain
import ./scene/layout
import ./scene/overlay { Preview }
import ./scene/picking { Spot }
import ./shelf
import ./stage

pub table Tool | label: Str  | work: Work? | advice: Str {
  look         | "Look"      | none        | "Tap a caravan to see its plan. Drag to move, and scroll or pinch to zoom."
  road         | "Road"      | none        | "Drag to draw a road, which is twice as quick as sand. Tap a caravan to see its plan."
  palms        | "Palms"     | :palms      | "Palms keep off most of the sun, and cost half as much on a green verge."
  ice_house    | "Ice house" | :ice_house  | "Caravans wait here for the dark, or for company. A night's road is six cells."
  pond         | "Pond"      | :pond       | "Dig a pond in the frost hollow, for another load each night."
  clear        | "Clear"     | none        | "Take away palms, an ice house, a pond or a road."
}

pub const first_tool = Tool.road

// The pointer is at a place on the screen, and the keyboard's cursor is on a cell.
pub type Aim = pointer(x: F64, y: F64) | cursor(Cell)

pub var tool = first_tool
var aim: Aim? = none
var drag: Drag? = none

// What's under a still mouse changes with the view and the land.
live spot: Spot = match @aim {
  some(:pointer(x, y)) =>
    picking.spot_at(stage.camera.to_world(x, y), game.world, planning.ghosts.added)
  some(:cursor(cell)) => Spot { ground: cell }
  none => Spot {}
}

pub live hovered: Cell? = if @tool == :road { @spot.road_end() } else { @spot.cell() }
pub live draft: Draft? = @drag?.road()

// While the plan is open, the tools work on the land as it would leave it, and silver is no object.
live land_in_hand: Land = planning.estimate?.land else game.world.land

// A work's price depends on the hovered cell, if there is one.
pub fn price(of: Tool) -> Size {
  if of == :road { return building.road_cost }
  work = of.work else return 0
  cell = @hovered else return building.full_cost(work, @land_in_hand)
  building.cost(:build(work, cell), @land_in_hand, game.world.verges)
}

pub fn can_spend(silver: Int) -> Bool { planning.is_open or silver <= game.world.silver }

pub fn refusal(order: Order) -> Refusal? {
  if planning.is_open { building.obstacle(order, @land_in_hand) } else { game.world.refusal(order) }
}

pub fn pick(chosen: Tool) {
  @tool = chosen
  @drag = none
}

pub fn hover(at: Aim?) { @aim = at }

// The caravan near this point is picked out, or else the one at the work that's hovered.
pub fn pick_caravan(point: Vec2) {
  following.pick_at(
    if @spot.thing is some(:work(cell)) { [point, layout.center(cell)] } else { [point] }
  )
}

// What the tool would order in the hovered cell. Look and Road order nothing there.
pub fn hovered_order() -> Order? {
  cell = try @hovered
  if @tool == :clear { :clear(cell) } else { :build(try @tool.work, cell) }
}

pub fn give_hovered_order() {
  if hovered_order() is some(order) { give([order]) }
}

fn give(orders: [Order]) {
  claim if old planning.is_open { game.obey never called }

  // Whatever the player is told was refused has cost nothing and changed nothing.
  claim before toasts.show(_, _, _) {
    identical(game.world, old game.world) and game.plan == old game.plan and shelf.put never called
  }

  outcome = if planning.is_open { planning.add(orders) } else { game.obey(orders) }
  if outcome is :refused(why) { toasts.show(why.reason, kind: :warning, duration: 3s) }
}

pub fn begin_drag() {
  @drag = if @tool == :road { Drag.begin(@spot) } else { none }
}

pub fn drag_on() {
  if edit @drag is some(drag) { drag.move_to(@spot) }
}

pub fn cancel_drag() { @drag = none }

pub fn end_drag() {
  drawn = @drag.take() else return
  give(drawn.road().orders(@land_in_hand))
}

pub live draft_cost: Int = (@draft?.orders(@land_in_hand).size else 0) * building.road_cost

pub fn preview() -> Preview {
  if @draft is some(drawn) {
    return Preview { cell: @hovered, road: drawn.cells, is_allowed: can_spend(@draft_cost) }
  }

  cell = @hovered else return Preview {}
  if @tool == :look { return Preview { cell } }
  order = hovered_order() else return Preview { cell, is_allowed: terrain.is_passable(cell) }
  Preview { cell, work: @tool.work, is_allowed: refusal(order) is none }
}
