// The past years, as this browser has them saved, and the saga's table of them.
import fields
import storage
import extra/data_table
import ./notice
import ./rules/annals { Annals, Outcome }
import ./rules/deal { YearNumber }
import ./rules/year { Year }
import ./words

live saved = storage.slot("past_years", Annals())

pub live annals = @saved.value
pub live is_lost = notice.is_lost(@saved)

// This adds to the newest list that's saved, so it keeps the lines that this tab hasn't heard of.
pub fn keep(year: Year) {
  if year.is_over() { @saved.change(it => it.record(year)) }
}

pub data Line { year: Text, kept: Int, possible: Int, stars: Int, byname: Text }
pub Line is fields.Fields

fn line_for(number: YearNumber, outcome: Outcome) -> Line {
  Outcome { kept, possible, stars } = outcome
  Line { year: "{number}", kept, possible, stars, byname: words.byname(stars) }
}

pub view PastYears() {
  live lines = @annals.numbers().map(number => line_for(number, @annals.outcomes[number]))
  live columns = [
    data_table.column("year", "Year", sortable: false),
    data_table.column("kept", "Kept", sortable: false),
    data_table.column("possible", "Possible", sortable: false),
    data_table.column("stars", "Stars", sortable: false),
    data_table.column("byname", "Byname", sortable: false),
  ]
  live one_page = data_table.Query { page_size: @lines.size }
  live table = data_table.table(@lines, line => line.year, @columns, @one_page)

  <section class="past">
    <h3>"Past years"</h3>
    <data_table.Table
      table={@table}
      label="Past years"
      cards={false}
      class="plain-table saga-table years"
    />
  </section>
}
