import ./stage { Stage }

view Page() {
  <div class="app dark">
    <header class="bridge"><h1>"Village Around the Sky"</h1></header>
    <main class="stage"><Stage/></main>
    <aside class="side"></aside>
  </div>
}
