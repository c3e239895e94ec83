// Beginning a year from the saga, and the form that does so by its number.
import ./dialogs
import ./game
import ./rules/deal { YearNumber, first_year }
import ./rules/year { Year }
import ./steps { take_step }

// The saga stays open if the move is dropped, and tells of the other tab's year.
pub fn begin_year(fresh: Year) {
  take_step(() => {
    if game.begin_year(fresh) { dialogs.close() }
  })
}

pub view AnotherYear() {
  var number: YearNumber? = YearNumber.of(game.year.number + 1) else first_year

  fn begin() {
    chosen = @number else return
    if not game.year.log.is_empty() and not game.year.is_over() {
      question = "Give up the year {game.year.number}?"
      is_sure =
        await dialogs.ask(question, accept: "Give it up", is_destructive: true, is_step: true)
      if not is_sure { return }
    }

    begin_year(Year(chosen))
  }

  <form on.submit={await begin()}>
    <p>
      "Each year from 930 to 1262 has its own neighbors and needs, which are the same for everyone who plays it."
    </p>
    <input aria-label="Year" inputmode="numeric" value={edit @number}/>
    <button class.primary={game.year.is_over()} disabled={@number is none}>
      "Begin that year"
    </button>
  </form>
}
