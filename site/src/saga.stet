// The record of the year so far and of past years, which is also where a new year is begun.
import fields
import icons { Icon }
import extra/data_table
import widgets/toasts
import ./art/carcass { Carcass }
import ./dialogs
import ./game
import ./gauge { Stars }
import ./hindsight { BestPlan }
import ./layout
import ./past
import ./rules/annals { Outcome }
import ./rules/deal { YearNumber, first_year }
import ./rules/plan { year_to_try }
import ./rules/year { Entry, Year }
import ./steps { take_step }
import ./words

pub view Saga() {
  live year = game.year
  var wants_plan = false

  <dialogs.Frame
    title="The saga of the year {@year.number}"
    class="saga"
    aria-label="The saga of the year"
  >
    if @year.is_over() {
      <p class="byname">"They call you " <b>{words.byname(@year.stars())}</b></p>
    }
    if @year.log.is_empty() {
      <p class="empty">"There's nothing to tell until you've cut a whale."</p>
    } else {
      <Whales/>
      <div class="sum">
        <p>{words.summary(@year)}</p>
        <button on.click={await copy_saga()}>
          <Icon name={icons.clipboard}/>"Copy for a friend"
        </button>
        if @year.is_over() and not @wants_plan {
          <button on.click={@wants_plan = true}>
            <Icon name={icons.route}/>"See the best plan"
          </button>
        }
      </div>
    }
    if @year.is_over() and @wants_plan {
      <BestPlan on.try_plan={begin_year(year_to_try(@year, value))}/>
    }
    <AnotherYear/>
    // This comes last, so that however long it grows, it pushes nothing out of reach.
    if past.annals.outcomes.size > 0 { <PastYears/> }
  </dialogs.Frame>
}

// The saga stays open if the move is dropped, and tells of the other tab's year.
fn begin_year(fresh: Year) {
  take_step(() => {
    if game.begin_year(fresh) { dialogs.close() }
  })
}

fn copy_saga() {
  if await Clipboard.write(words.boast(game.year)) {
    toasts.show("Copied.", kind: :success)
  } else {
    toasts.show("This browser wouldn't copy it.", kind: :error)
  }
}

pub data Line {
  index: Int,
  whale: Text,
  need: Text,
  kept: Int,
  best: Int,
  stars: Int,
  slighted: Text,
}

pub Line is fields.Fields

fn line_for(index: Int, entry: Entry) -> Line {
  slighted = entry.stranding.slighted(entry.division()).map(neighbor => "{neighbor.title}")
  Line {
    index,
    whale: entry.stranding.whale.title,
    need: entry.stranding.need.title,
    kept: entry.score(),
    best: entry.best,
    stars: entry.stars(),
    slighted: if slighted.is_empty() { "Nobody" } else { slighted.join(", ") },
  }
}

view Whales() {
  live log = game.year.log
  live columns = [
    data_table.column("whale", "Whale", sortable: false),
    data_table.column("need", "Need", sortable: false),
    data_table.column("kept", "Kept", sortable: false),
    data_table.column("best", "Best", sortable: false),
    data_table.column("stars", "Stars", sortable: false),
    data_table.column("slighted", "Slighted", sortable: false, cell_class: "wrap"),
  ]
  live table = data_table.table(
    List.filled_by(@log.size, i => line_for(i, @log[i])),
    line => line.whale,
    @columns,
  )

  <data_table.Table
    table={@table}
    label="The whales that you've cut"
    cards={false}
    class="plain-table record whales"
  >
    view cell(line, field) {
      match field {
        "whale" => <span class="whale">
          if @log.get(line.index) is some(entry) { <Keepsake entry={entry}/> }{line.whale}
        </span>
        "stars" => <Stars count={line.stars}/>
        else => "{@table.cell_text(line, field)}"
      }
    }
  </data_table.Table>
}

// A small picture of a whale, in which only the part that the player kept is in full color.
view Keepsake(entry: Entry) {
  (whale, edges, kept) = (entry.stranding.whale, entry.cuts.edges(), entry.division().leftover)

  <svg class="keepsake" viewBox="-8 0 256 90" aria-hidden="true">
    <clipPath id="kept-{Int(whale)}">
      <path d={layout.portion_path(edges[kept], edges[kept + 1])}/>
    </clipPath>
    <g opacity=".2"><Carcass whale={whale}/></g>
    <g clip-path="url(#kept-{Int(whale)})"><Carcass whale={whale}/></g>
  </svg>
}

view AnotherYear() {
  var number: YearNumber? = YearNumber.of(game.year.number + 1) else first_year

  fn begin() {
    chosen = @number else return
    if not game.year.log.is_empty() and not game.year.is_over() {
      question = "Give up the year {game.year.number}?"
      is_sure =
        await dialogs.ask(question, accept: "Give it up", is_destructive: true, is_step: true)
      if not is_sure { return }
    }

    begin_year(Year(chosen))
  }

  <form on.submit={await begin()}>
    <p>
      "Each year from 930 to 1262 has its own neighbors and needs, which are the same for everyone who plays it."
    </p>
    <input aria-label="Year" inputmode="numeric" value={edit @number}/>
    <button class.primary={game.year.is_over()} disabled={@number is none}>
      "Begin that year"
    </button>
  </form>
}

pub data PastLine { year: Text, kept: Int, possible: Int, stars: Int, byname: Text }
pub PastLine is fields.Fields

fn past_line(number: YearNumber, outcome: Outcome) -> PastLine {
  Outcome { kept, possible, stars } = outcome
  PastLine { year: "{number}", kept, possible, stars, byname: words.byname(stars) }
}

view PastYears() {
  live lines = past.annals.numbers().map(number => past_line(number, past.annals.outcomes[number]))
  live columns = [
    data_table.column("year", "Year", sortable: false),
    data_table.column("kept", "Kept", sortable: false),
    data_table.column("possible", "Possible", sortable: false),
    data_table.column("stars", "Stars", sortable: false),
    data_table.column("byname", "Byname", sortable: false),
  ]
  live one_page = data_table.Query { page_size: @lines.size }
  live table = data_table.table(@lines, line => line.year, @columns, @one_page)

  <section class="past">
    <h3>"Past years"</h3>
    <data_table.Table
      table={@table}
      label="Past years"
      cards={false}
      class="plain-table record years"
    />
  </section>
}
