import widgets/dialog
import widgets/tooltips
import ./beach { Beach }
import ./controls { Controls }
import ./gauge { Gauge }
import ./keys
import ./panel { Reckoning, Story }

view Page() {
  <div class="page light" on.keydown={keys.press(event)}>
    <header class="masthead"><h1>"The Cutter Chooses Last"</h1></header>
    <main class="stranding">
      <Story/>
      <section class="board" aria-label="The whale">
        <Beach/>
        <Gauge/>
        <Controls/>
      </section>
      <Reckoning/>
    </main>
    <dialog.ConfirmDialog/>
    <tooltips.Tooltips/>
  </div>
}
