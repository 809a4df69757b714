import ./stage { Stage }

view Page() {
  <main class="dark">
    <header><h1>"Nuwa Flicks the Rope"</h1></header>
    <div class="mount"><Stage/></div>
  </main>
}
