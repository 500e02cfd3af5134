import icons { Icon }

pub view RemoveButton(what: Str, on.remove) {
  <button class="ghost icon" aria-label="Remove {what}" data-tip="Remove" on.click={on.remove()}>
    <Icon name={icons.trash_2}/>
  </button>
}
