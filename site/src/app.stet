import ./stage { Stage }
import ./tally { Tally }

view Page() {
  <main class="dark">
    <header><h1>"Nuwa Flicks the Rope"</h1></header>
    <div class="mount"><Stage/></div>
    <footer><Tally/></footer>
  </main>
}
