// The buttons above the scroll.
import icons { Icon }
import widgets/dialog
import widgets/toasts
import ./keepsake
import ./sound
import ./studio

action ask_to_start_over() {
  skip if running

  detail = "Everyone on this one goes back to the river, and that can't be undone."
  if await dialog.confirm(
    "Begin a new scroll?",
    detail: detail,
    accept: "Wash it away",
    is_destructive: true,
  ) {
    studio.start_over()
  }
}

action save_picture() {
  skip if running

  if not await keepsake.download(studio.creation.scroll) {
    toasts.show("This browser couldn't make the picture.", kind: :error)
  }
}

pub view Toolbar() {
  <div class="tools">
    // This isn't `disabled` while she swings, since it would lose the keyboard's focus.
    <button
      class="primary"
      aria-disabled={not studio.creation.can_flick()}
      on.click={studio.flick()}
    >
      "Flick for me"
    </button>
    <button class="ghost" disabled={not studio.creation.can_undo()} on.click={studio.undo()}>
      <Icon name={icons.undo_2}/><span>"Undo"</span>
    </button>
    <button class="ghost" on.click={save_picture()}>
      <Icon name={icons.image_down}/><span>"Save picture"</span>
    </button>
    <button
      class="ghost"
      disabled={studio.creation.scroll.dipped == 0}
      on.click={ask_to_start_over()}
    >
      <Icon name={icons.scroll}/><span>"New scroll"</span>
    </button>
    <button class="ghost icon" aria-label="Sound" aria-pressed={sound.is_on} on.click={sound.toggle()}>
      <Icon name={if sound.is_on { icons.volume_2 } else { icons.volume_x }}/>
    </button>
  </div>
}
