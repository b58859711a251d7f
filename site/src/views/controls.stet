// Small controls that several screens use.
import icons { Icon }

// `label` is for screen readers, and `tip` is a shorter one for a tooltip.
pub view IconButton(icon: icons.Drawing, label: Str, tip: Str? = none, ...button) {
  <button type="button" class="ghost icon small" aria-label={label} data-tip={tip else label} ...>
    <Icon name={icon}/>
  </button>
}
