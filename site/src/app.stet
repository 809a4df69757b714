import widgets/dialog
import widgets/toasts
import ./overview { Overview }
import ./stage { Stage }
import ./tally { Tally }
import ./toolbar { Toolbar }

view Page() {
  <main class="dark">
    <header><h1>"Nuwa Flicks the Rope"</h1><Toolbar/></header>
    <div class="mount"><Stage/></div>
    <footer><Tally/><Overview/></footer>
    <dialog.ConfirmDialog/>
    <toasts.ToastList/>
  </main>
}
