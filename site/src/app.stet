import browser
import widgets/dialog
import widgets/toasts
import widgets/tooltips
import ./graphics
import ./overview { Overview }
import ./pointers
import ./scroll
import ./stage { Stage }
import ./studio
import ./tally { Tally }
import ./toolbar { Toolbar }

// Any control that starts over has to ask first.
claim before studio.start_over() { dialog.confirm returned true }

// Otherwise the scroll is only ever replaced by one that was saved.
claim before studio.open(_) {
  dialog.confirm returned true or scroll.Scroll.restore returned some(_)
}

view Page() {
  <main
    class="dark"
    on.keydown={toolbar.press(event)}
    on.mount={graphics.watch(element)}
    on.pointerdown={pointers.press_anywhere(event)}
  >
    <header>
      <h1><img src="/seal.svg" alt="" width="32" height="32"/>"Nuwa Flicks the Rope"</h1><Toolbar/>
    </header>
    <div class="mount"><Stage/></div>
    <footer><Tally/><Overview/></footer>
    <dialog.ConfirmDialog/>
    <toasts.ToastList/>
    <tooltips.Tooltips/>
  </main>
}
