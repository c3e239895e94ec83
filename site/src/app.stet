import widgets/tooltips
import ./beach { Beach }
import ./controls { Controls }
import ./keys

view Page() {
  <div class="page light" on.keydown={keys.press(event)}>
    <header class="masthead"><h1>"The Cutter Chooses Last"</h1></header>
    <main class="table">
      <section class="board" aria-label="The whale">
        <Beach/>
        <Controls/>
      </section>
    </main>
    <tooltips.Tooltips/>
  </div>
}
