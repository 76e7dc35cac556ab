// The tools with their prices, the player's silver, and a line of advice.
import icons { Icon }
import ../game
import ../rules/hexes { Cell }
import ../rules/terrain
import ../tools { Tool }

pub view Toolbar() {
  <div class="tools">
    <p class="advice" role="status">{advice()}</p>
    <div class="toolbar panel" role="toolbar" aria-label="Tools">
      <p class="purse">
        <Icon name={icons.coins}/><b>{game.world.silver.with_commas()}</b><small>"silver"</small>
      </p>
      for tool in Tool.all { <ToolButton tool={tool}/> }
    </div>
  </div>
}

view ToolButton(tool: Tool) {
  live cost = tools.price(tool)

  <button
    class="ghost"
    class.too-dear={not tools.can_spend(@cost)}
    aria-label={tool.label}
    aria-pressed={tools.tool == tool}
    data-tip={tool.advice}
    data-tip-keys="{Int(tool) + 1}"
    on.click={tools.pick(tool)}
  >
    match tool {
      :look => <Icon name={icons.hand}/>
      :road => <Icon name={icons.route}/>
      :palms => <Icon name={icons.tree_palm}/>
      :ice_house => <Icon name={icons.snowflake}/>
      :pond => <Icon name={icons.droplets}/>
      :clear => <Icon name={icons.eraser}/>
    }
    <span>{tool.label}</span>
    if @cost > 0 { <small>"{@cost}"</small> }
  </button>
}

fn advice() -> Text {
  if tools.draft_cost > 0 { return "This road costs {tools.draft_cost} silver." }
  cell = tools.hovered else return tools.tool.advice
  if tools.tool == :look { return describe(cell) }
  order = tools.hovered_order() else return tools.tool.advice
  tools.refusal(order)?.reason else tools.tool.advice
}

fn describe(cell: Cell) -> Text {
  name = game.world.land.works.get(cell)?.label else terrain.at(cell).label
  if game.world.verges.is_green(cell) { "{name}, green with meltwater." } else { "{name}." }
}
