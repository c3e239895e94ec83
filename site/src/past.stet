// The past years, as this browser has them saved.
import storage
import ./rules/annals { Annals }
import ./rules/year { Year }

live saved = storage.slot("past_years", Annals())

pub live annals = @saved.value
pub live is_lost = @saved.is_unreadable and @saved.found is none

// This adds to the newest list that's saved, so it keeps the lines that this tab hasn't heard of.
pub fn keep(year: Year) {
  if year.is_over() { @saved.change(it => it.record(year)) }
}
