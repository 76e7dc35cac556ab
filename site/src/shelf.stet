// The place in the browser where the saved game is kept.

const game_key = "ice-for-the-distant-city/game"

// Whether the browser refused the latest save.
pub var has_failed = false

pub fn saved_game() -> Text? { Storage.get(:local, game_key) }

pub fn put(text: Str) { @has_failed = not Storage.set(:local, game_key, text) }
