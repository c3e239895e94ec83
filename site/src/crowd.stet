// The people on the beach, each of whom stands at the portion that they'd end up with.
import ./art/figure { Figure, Mood, colors }
import ./game
import ./layout { letter }
import ./words { name_of }

pub view Crowd() {
  live places = layout.standing_places(game.cuts)

  <g key={game.stranding.whale}>
    for turn in 0..=game.stranding.queue.size {
      portion = game.division.portion_on(turn)
      <Person turn={turn} portion={portion} x={@places[portion]}/>
    }
  </g>
}

pub fn mood_on(turn: Int) -> Mood {
  if turn < game.stranding.queue.size and game.division.is_slighted(turn) { :sour } else { :calm }
}

view Person(turn: Int, portion: Int, x: Int) {
  live person = game.stranding.queue.get(turn)

  <g class="person {colors(@person)}" style.translate="{x}px {layout.feet_y}px">
    <Figure person={@person} mood={mood_on(turn)}/>
    <text class="name" y="-31.5">{name_of(@person)}</text>
    <circle class="shield" cx="5.6" cy="-7.6" r="4.7"/>
    <text class="blazon" x="5.6" y="-5.5">{letter(portion)}</text>
  </g>
}
