import browser
import widgets/dialog
import widgets/toasts
import widgets/tooltips
import ./ahead { Ahead }
import ./beach { Beach }
import ./controls { Controls }
import ./dialogs
import ./game
import ./gauge { Gauge }
import ./help { Help }
import ./keys
import ./masthead { Masthead }
import ./notice { Notice }
import ./panel { Queue, Reckoning, Story }
import ./past
import ./presses
import ./saga { Saga }

// Only `play` writes the saved year, so nothing gets round its check for another tab's play. The
// other writers have slots of their own, and can't reach the year's.
claim never uses Storage.set except [game.play, past.keep, notice.report, notice.dismiss]

view Page() {
  <div
    class="page light"
    on.keydown={keys.press(event)}
    on.pointerdown={presses.note_start(event)}
    on.mousedown={presses.judge(event)}
    on.mount={presses.drop_stray_clicks(element)}
  >
    <Masthead/>
    <Notice/>
    <main class="stranding">
      <Story/>
      <section class="board" aria-label="The whale">
        <Beach/>
        if game.phase != :choosing { <Gauge/> }
        <Controls/>
      </section>
      if game.phase == :choosing { <Queue/> } else { <Reckoning/> }
      <Ahead/>
    </main>
    match dialogs.shown {
      some(:saga) => <Saga/>
      some(:help) => <Help/>
      none => {}
    }
    <toasts.ToastList/>
    <dialog.ConfirmDialog/>
    <tooltips.Tooltips/>
  </div>
}
