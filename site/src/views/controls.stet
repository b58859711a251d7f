// Small controls that several screens use.
import icons { Icon }
import router
import widgets/dialog

// `label` is for screen readers, and `tip` is a shorter one for a tooltip.
pub view IconButton(icon: icons.Drawing, label: Str, tip: Str? = none, ...button) {
  <button type="button" class="ghost icon small" aria-label={label} data-tip={tip else label} ...>
    <Icon name={icon}/>
  </button>
}

// A stray click outside doesn't close this, since that would lose a half-filled form.
pub view FormDialog(title: Str, children: view(), on.close) {
  task guard_entries {
    await router.ask_before_leaving("Leave without saving this form?")
  }

  <dialog.AlertDialog class="form-dialog" aria-label={title} on.close={on.close()}>
    <h2>{title}</h2>
    children()
  </dialog.AlertDialog>
}
