// Tells the player that something saved couldn't be read, until they dismiss it.
import icons { Icon }
import json { Json }
import storage
import ./rules/deal { first_year }
import ./steps

// Each is named as its key in storage is.
pub type Save = year | past_years
pub Save is Json

// The notice is saved too, since the next move writes over the text that couldn't be read. Until
// then that text is remembered here, so that a reload doesn't report it again.
data Losses is Json { shown: Set<Save> = Set(), reported: Map<Save, Text> = Map() }

live saved = storage.slot("losses", Losses {}, shows_notice: false)

// Whether the page has to do without what this slot saved. One that was read before it was damaged
// still has its value, so nothing is lost.
pub fn is_lost<T: Json + Copy + Owned>(slot: storage.slot<T>) -> Bool {
  slot.is_unreadable and slot.found is none
}

// Takes note of whether the page has had to do without this save.
pub fn report(save: Save, is_lost: Bool) {
  (text, reported) = (Storage.get(:local, save.name), @saved.value.reported.get(save))
  if text == reported { return }
  if is_lost and text is some(unreadable) {
    @saved.change(it => {
      it.reported[save] = unreadable
      _ = it.shown.add(save)
    })
  } else if reported is not none {
    @saved.change(it => _ = it.reported.swap_remove(save))
  }
}

fn dismiss() {
  @saved.change(it => it.shown.clear())
  steps.resume()
}

fn apology(save: Save) -> Text {
  match save {
    :year => "Your saved year couldn't be read, so the page began the year {first_year} afresh."
    :past_years => "Your past years couldn't be read, so their list began afresh."
  }
}

pub view Notice() {
  shown = Save.all.filter(save => @saved.value.shown.has(save))

  if shown.is_empty() { return }

  <div class="notice alert warning">
    <Icon name={icons.triangle_alert}/>
    <p role="alert">{shown.map(apology).join(" ")}</p>
    <button on.click={dismiss()}>"Dismiss"</button>
  </div>
}
