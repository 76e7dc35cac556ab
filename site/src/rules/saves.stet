// A world as text, to be kept while the page is closed.
import json
import ./world { Save, World }

pub fn write(world: World) -> Text { json.encode(world.save()) }

// Returns none if the text is damaged.
pub fn read(text: Str) -> World? {
  World.restore(json.decode_saved<Save>(text) catch _ { return none })
}
