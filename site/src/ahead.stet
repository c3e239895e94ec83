// What's left of the year: the whales that are still to come, and the needs to keep for them.
import fields
import extra/data_table
import ./art/tokens { GoodIcon, Likings }
import ./game
import ./rules/goods { Good }
import ./rules/outlook { Forecast }
import ./words

pub view Ahead() {
  if game.ahead.is_empty() { return }

  <section class="ahead" aria-label="Still to come">
    <h3>"Still to come"</h3>
    <Whales/>
    // While the choice is open, these are the needs to choose from.
    if game.phase != :choosing {
      <h3>"Needs that are left"</h3>
      <ul class="needs-left">
        for need in game.year.needs_left() {
          <li><b>{need.title}</b><Likings tastes={need.tastes}/></li>
        }
      </ul>
    }
  </section>
}

pub data Coming { index: Int }
pub Coming is fields.Fields

view Whales() {
  live count = game.ahead.size
  live columns = [
    data_table.column("whale", "Whale", has_data: false),
    data_table.column("who", "Who will come", has_data: false),
  ]
  live table = data_table.table(
    List.filled_by(@count, index => Coming { index }),
    row => "{row.index}",
    @columns,
  )

  <data_table.Table
    table={@table}
    label="The whales still to come"
    cards={false}
    class="plain-table coming"
  >
    view cell(row, field) {
      forecast = game.ahead.get(row.index) else return
      if field == "whale" {
        <Contents forecast={forecast}/>
      } else {
        <Comers forecast={forecast} is_next={row.index == 0}/>
      }
    }
  </data_table.Table>
}

view Contents(forecast: Forecast) {
  <b>{forecast.whale.title}</b>
  <div class="amounts">
    for good in Good.all {
      <span>"{forecast.goods.amount(good)}"<GoodIcon good={good}/></span>
    }
  </div>
  if game.year.planned_need(forecast.whale) is some(need) {
    <div class="intended">
      if game.year.needs_left().has(need) {
        "Planned: " <strong>{need.title}</strong>
      } else {
        "Planned: " <s>{need.title}</s> ", already used"
      }
    </div>
  }
}

view Comers(forecast: Forecast, is_next: Bool) {
  live names = forecast.neighbors.map(neighbor => "{neighbor.title}")

  <div class="comers" class.next={is_next}>
    if is_next { {@names.join(", then ")} } else { {words.listed(@names)} }
  </div>
  for neighbor in forecast.newcomers {
    <div class="newcomer">"{neighbor.title} is new:"<Likings tastes={neighbor.tastes}/></div>
  }
}
