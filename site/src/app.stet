import widgets/dialog
import widgets/toasts
import widgets/tooltips
import ./beach { Beach }
import ./controls { Controls }
import ./gauge { Gauge }
import ./help { Help }
import ./keys
import ./masthead { Masthead }
import ./panel { Reckoning, Story }
import ./saga { Saga }

view Page() {
  <div class="page light" on.keydown={keys.press(event)}>
    <Masthead/>
    <main class="stranding">
      <Story/>
      <section class="board" aria-label="The whale">
        <Beach/>
        <Gauge/>
        <Controls/>
      </section>
      <Reckoning/>
    </main>
    if saga.is_open { <Saga/> }
    if help.is_open { <Help/> }
    <toasts.ToastList/>
    <dialog.ConfirmDialog/>
    <tooltips.Tooltips/>
  </div>
}
