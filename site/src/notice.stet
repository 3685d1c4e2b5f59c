// Tells the player that a save has failed.
import ./saved

// Each failure gets a notice of its own, so one that was dismissed comes back and is read out
// again.
pub view SaveNotice() {
  if saved.has_unsaved_changes { <Notice key={saved.failed_saves}/> }
}

view Notice() {
  var is_dismissed = false

  if not @is_dismissed {
    <div class="alert danger notice" role="alert">
      <span>"Your changes couldn't be saved on this device."</span>
      <button class="small" on.click={@is_dismissed = true}>"Dismiss"</button>
    </div>
  }
}
