// Small pieces that several panels use.
import icons { Drawing, Icon }

pub view IconButton(label: Str, icon: Drawing, ...button) {
  <button type="button" class="ghost icon" aria-label={label} data-tip={label} ...>
    <Icon name={icon}/>
  </button>
}
