// What the page has to say about keeping the game.
import widgets/dialog { AlertDialog }
import ../shelf
import ../sitting

pub view UnsavedWarning() {
  if shelf.has_failed {
    <p class="unsaved" role="alert">"This game isn't being saved."</p>
  }
}

// It can't be closed, since there's nothing else to do in this tab.
pub view OtherTabNotice() {
  if not shelf.is_held {
    <AlertDialog class="elsewhere" aria-labelledby="elsewhere" on.close={}>
      <p id="elsewhere">"This game is open in another tab."</p>
      <button class="primary" on.click={sitting.play_here()}>"Play here"</button>
    </AlertDialog>
  }
}
