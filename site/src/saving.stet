// Keeps the studio's scroll in the browser, where every tab shares it.
import storage
import widgets/toasts
import ./scroll { Saved, Scroll, read_save }
import ./studio

live kept =
  storage.slot("scroll", Scroll().saved(), from_text: read_save, on.outside_change: open_saved())

// While a save is under way, the scroll that it expects to replace. The slot may find another tab's
// in the middle of a save, and opening that one ends it.
var replacing: Saved? = none

// After `reopened`, the studio has the browser's scroll in place of its own, and no card is open.
pub type Outcome = saved | reopened

// A save only replaces the scroll that this tab was working on. If there's a newer one, that's
// opened instead, so finish with people's numbers before calling this.
pub fn save() -> ignorable Outcome {
  (known, wanted) = (@kept.value, studio.creation.scroll.saved())
  @replacing = known
  was_current = @kept.change(newest => {
    if newest != known { return false }
    newest = wanted
    true
  })

  if not was_current { open_saved() }
  if @replacing.take() is none { :reopened } else { :saved }
}

task resume { open_saved() }

fn open_saved() {
  report_lost_work(@kept.value)
  @replacing = none
  studio.open(Scroll.restore(@kept.value) else panic("a save is only read if it can be opened"))
}

// Says what opening a newer scroll costs the player, if anything.
fn report_lost_work(newer: Saved) {
  if studio.creation.is_wet() {
    // Wet mud is saved on leaving, so another tab may have kept it. If not, the notice stays until
    // it's dismissed, since the player is likely to be looking at that other tab.
    if newer.has_all(studio.creation.scroll.saved().loose) { return }
    toasts.show(
      "Another tab had changed the scroll, so your flick wasn't kept.",
      kind: :warning,
      duration: 0s,
    )
  } else if @replacing is some(known) and newer != known {
    toasts.show(
      "Another tab had changed the scroll, so your last change wasn't kept.",
      kind: :warning,
    )
  }
}

task report_unreadable_save {
  run while @kept.is_unreadable

  toasts.show(
    "The saved scroll couldn't be opened. This browser will keep a copy of it.",
    kind: :error,
    duration: 0s,
  )
}

// A hidden tab may miss what another one saves. It also gets no frames, so its mud may never dry.
task follow_visibility {
  loop {
    await Window.wait_for(["visibilitychange", "pagehide"])
    @kept.read_again()
    if studio.creation.is_wet() { save() }
  }
}
