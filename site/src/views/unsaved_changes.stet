// The warning that shows for as long as a change isn't saved.
import ../state

pub view UnsavedChanges() {
  if state.is_unsaved {
    <aside class="unsaved" role="alert">
      <p>
        <strong>"Your changes couldn't be saved on this device."</strong>
        " The page tries again at your next change. Download keeps a copy."
      </p>
    </aside>
  }
}
