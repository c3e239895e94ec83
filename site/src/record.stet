// The saga's table of this year's whales, each with a picture of what was kept.
import fields
import extra/data_table
import ./art/carcass { Carcass }
import ./game
import ./gauge { Stars }
import ./layout
import ./rules/year { Entry }

pub data Line {
  index: Int,
  whale: Text,
  need: Text,
  kept: Int,
  best: Int,
  stars: Int,
  slighted: Text,
}

pub Line is fields.Fields

fn line_for(index: Int, entry: Entry) -> Line {
  slighted = entry.stranding.slighted(entry.division()).map(neighbor => "{neighbor.title}")
  Line {
    index,
    whale: entry.stranding.whale.title,
    need: entry.stranding.need.title,
    kept: entry.score(),
    best: entry.best,
    stars: entry.stars(),
    slighted: if slighted.is_empty() { "Nobody" } else { slighted.join(", ") },
  }
}

pub view Record() {
  live log = game.year.log
  live columns = [
    data_table.column("whale", "Whale", sortable: false),
    data_table.column("need", "Need", sortable: false),
    data_table.column("kept", "Kept", sortable: false),
    data_table.column("best", "Best", sortable: false),
    data_table.column("stars", "Stars", sortable: false),
    data_table.column("slighted", "Slighted", sortable: false, cell_class: "wrap"),
  ]
  live table = data_table.table(
    List.filled_by(@log.size, i => line_for(i, @log[i])),
    line => line.whale,
    @columns,
  )

  <data_table.Table
    table={@table}
    label="The whales that you've cut"
    cards={false}
    class="plain-table saga-table whales"
  >
    view cell(line, field) {
      match field {
        "whale" => <span class="whale">
          if @log.get(line.index) is some(entry) { <Keepsake entry={entry}/> }{line.whale}
        </span>
        "stars" => <Stars count={line.stars}/>
        else => "{@table.cell_text(line, field)}"
      }
    }
  </data_table.Table>
}

// A small picture of a whale, in which only the part that the player kept is in full color.
view Keepsake(entry: Entry) {
  (whale, edges, kept) = (entry.stranding.whale, entry.cuts.edges(), entry.division().leftover)

  <svg class="keepsake" viewBox="-8 0 256 90" aria-hidden="true">
    <clipPath id="kept-{Int(whale)}">
      <path d={layout.portion_path(edges[kept], edges[kept + 1])}/>
    </clipPath>
    <g opacity=".2"><Carcass whale={whale}/></g>
    <g clip-path="url(#kept-{Int(whale)})"><Carcass whale={whale}/></g>
  </svg>
}
