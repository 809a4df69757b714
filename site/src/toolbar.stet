// The buttons above the scroll, and the keyboard's shortcuts.
import icons { Icon }
import widgets/dialog
import widgets/shortcuts { Command }
import widgets/toasts
import ./help { Help }
import ./keepsake
import ./sound
import ./studio

type Action = flick | undo | redo | roll_left | roll_right | help

// As a constant, this would keep the claims in app.stet from being proved.
live commands = [
  Command { id: Action.flick, label: "Flick for me", keys: "f" },
  Command { id: Action.undo, label: "Undo", keys: "mod+z" },
  Command { id: Action.redo, label: "Redo", keys: "mod+shift+z" },
  Command { id: Action.roll_left, label: "Roll left", keys: "left" },
  Command { id: Action.roll_right, label: "Roll right", keys: "right" },
  Command { id: Action.help, label: "The story", keys: "?" },
]

var listener = shortcuts.Listener()
var shows_help = false

pub fn press(event: KeyEvent) {
  if event.key == "Escape" {
    if studio.mover is none { studio.close_card() } else { studio.call_off_edit() }
  }

  chosen = @listener.press(event, @commands) else return
  match chosen {
    :flick => studio.flick()
    // A key that's held mustn't run through twenty flicks.
    :undo => if not event.repeat { studio.undo() }
    :redo => if not event.repeat { studio.redo() }
    :roll_left => studio.roll_by(-80.0)
    :roll_right => studio.roll_by(80.0)
    :help => @shows_help = true
  }
}

action ask_to_start_over() {
  skip if running

  detail = "Everyone on this one goes back to the river, and that can't be undone."
  if await dialog.confirm(
    "Begin a new scroll?",
    detail: detail,
    accept: "Wash it away",
    is_destructive: true,
  ) {
    studio.start_over()
  }
}

action save_picture() {
  skip if running

  if not await keepsake.download(studio.creation.scroll) {
    toasts.show("This browser couldn't make the picture.", kind: :error)
  }
}

pub view Toolbar() {
  <div class="tools">
    // This isn't `disabled` while she swings, since it would lose the keyboard's focus.
    <button
      class="primary"
      aria-disabled={not studio.creation.can_flick()}
      on.click={studio.flick()}
    >
      "Flick for me"
    </button>
    <button class="ghost" disabled={not studio.creation.can_undo()} on.click={studio.undo()}>
      <Icon name={icons.undo_2}/><span>"Undo"</span>
    </button>
    <button class="ghost" disabled={not studio.creation.can_redo()} on.click={studio.redo()}>
      <Icon name={icons.redo_2}/><span>"Redo"</span>
    </button>
    <button class="ghost" on.click={save_picture()}>
      <Icon name={icons.image_down}/><span>"Save picture"</span>
    </button>
    <button
      class="ghost"
      disabled={studio.creation.scroll.dipped == 0}
      on.click={ask_to_start_over()}
    >
      <Icon name={icons.scroll}/><span>"New scroll"</span>
    </button>
    <button
      class="ghost icon"
      aria-label="Sound"
      data-tip="Sound"
      aria-pressed={sound.is_on}
      on.click={sound.toggle()}
    >
      <Icon name={if sound.is_on { icons.volume_2 } else { icons.volume_x }}/>
    </button>
    <button
      class="ghost icon"
      aria-label="The story"
      data-tip="The story, and how to play"
      on.click={@shows_help = true}
    >
      <Icon name={icons.book_open}/>
    </button>
  </div>
  if @shows_help {
    <Help on.close={@shows_help = false}><shortcuts.Sheet commands={@commands}/></Help>
  }
}
