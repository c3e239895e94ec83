// The table of what every portion is worth to everyone, from which each pick can be read.
import fields
import extra/data_table
import ./art/figure { Portrait, colors }
import ./art/tokens { GoodIcon, Likings }
import ./crowd { mood_on }
import ./game
import ./layout { letter }
import ./rules/goods { Good, Tastes }
import ./words { name_of }

pub data Picker { turn: Int }
pub Picker is fields.Fields

pub view Ledger() {
  live people = game.stranding.queue.size + 1
  live columns = [data_table.column("who", "Picks in this order", has_data: false)]
    + List.filled_by(@people, i => data_table.column("{i}", letter(i), has_data: false))
    + [data_table.column("fair", "Fair share", has_data: false)]
  live table = data_table.table(
    List.filled_by(@people, turn => Picker { turn }),
    picker => "{picker.turn}",
    @columns,
  )

  <data_table.Table
    table={@table}
    label="What each portion is worth to each person"
    cards={false}
    class="plain-table ledger"
  >
    view header(_, column) {
      <th scope="col">
        if column.field.to_int() is some(portion) {
          <Contents portion={portion}/>
        } else {
          {column.label}
        }
      </th>
    }
    view cell(picker, field) { <Cell turn={picker.turn} field={field}/> }
  </data_table.Table>
}

view Contents(portion: Int) {
  goods = game.division.portions.get(portion) else return

  <div class="contents">
    <b>{letter(portion)}</b>
    for good in Good.all { <span>"{goods.amount(good)}"<GoodIcon good={good}/></span> }
  </div>
}

view Cell(turn: Int, field: Str) {
  person = game.stranding.queue.get(turn)
  tastes = person?.tastes else game.stranding.need.tastes

  match field {
    "who" => <div class="who">
      <Portrait person={person} mood={mood_on(turn)}/>
      <div>
        <b>{name_of(person)}</b>
        <Likings tastes={tastes}/>
      </div>
    </div>
    "fair" => <span class="fair" class.missed={mood_on(turn) == :sour}>
      "{game.division.fair_share(tastes)}"
    </span>
    else => if field.to_int() is some(portion) {
      <Worth turn={turn} portion={portion} tastes={tastes}/>
    }
  }
}

view Worth(turn: Int, portion: Int, tastes: Tastes) {
  goods = game.division.portions.get(portion) else return
  taken_on = game.division.turn_of(portion)

  if taken_on == turn {
    <mark class="worth {colors(game.stranding.queue.get(turn))}">"{tastes.worth(goods)}"</mark>
  } else if taken_on < turn {
    <s class="worth">"{tastes.worth(goods)}"</s>
  } else {
    <span class="worth">"{tastes.worth(goods)}"</span>
  }
}
