import ./beach { Beach }

view Page() {
  <div class="page light">
    <header class="masthead"><h1>"The Cutter Chooses Last"</h1></header>
    <main class="table">
      <section class="board" aria-label="The whale"><Beach/></section>
    </main>
  </div>
}
