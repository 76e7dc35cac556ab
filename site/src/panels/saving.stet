// What the page has to say about keeping the game.
import ../shelf

pub view UnsavedWarning() {
  if shelf.has_failed { <p class="unsaved" role="alert">"This game isn't being saved."</p> }
}
