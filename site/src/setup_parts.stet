// What the leader's two tables share.
import icons { Icon }

pub view RowButtons(name: Str, on.change, on.remove) {
  <span class="row-buttons">
    <button class="ghost icon small" aria-label="Edit {name}" on.click={on.change()}>
      <Icon name={icons.pencil}/>
    </button>
    <button class="ghost icon small" aria-label="Remove {name}" on.click={on.remove()}>
      <Icon name={icons.trash_2}/>
    </button>
  </span>
}
