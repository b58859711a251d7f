// The warning that shows for as long as a change isn't saved.
import ../saving

pub view UnsavedChanges() {
  if saving.status != :saved {
    <aside class="unsaved" role="alert">
      <p>
        <strong>"Your changes couldn't be saved on this device."</strong>
        if saving.status == :overtaken {
          " Another tab has saved the shop since, so nothing here is saved until you choose."
        } else {
          " The page tries again at your next change."
        }
        " Download keeps a copy."
      </p>
      if saving.status == :overtaken {
        <div class="row">
          <button class="small" on.click={saving.use_saved()}>"Use the saved shop"</button>
          <button class="small" on.click={saving.keep_mine()}>"Keep mine"</button>
        </div>
      }
    </aside>
  }
}
