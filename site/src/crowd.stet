// The people on the beach, each of whom stands at the portion that they'd end up with. Until the
// need is chosen, they wait in the order in which they'll pick.
import ./art/figure { Figure, Mood, colors }
import ./game
import ./layout { letter }
import ./words { name_of }

pub view Crowd() {
  live places = layout.standing_places(game.cuts)

  <g key={game.stranding.whale}>
    for turn in 0..=game.stranding.queue.size {
      portion = if game.phase == :choosing { turn } else { game.division.portion_on(turn) }
      <Person turn={turn} portion={portion} x={@places[portion]}/>
    }
  </g>
}

pub fn mood_on(turn: Int) -> Mood {
  if game.phase == :choosing { return :calm }
  if turn >= game.stranding.queue.size {
    return if game.score >= game.marks.shrewd { :glad } else { :calm }
  }

  if game.division.is_slighted(turn) { :sour } else if turn < game.taken { :glad } else { :calm }
}

view Person(turn: Int, portion: Int, x: Int) {
  live person = game.stranding.queue.get(turn)

  <g class="person {colors(@person)}" style.translate="{x}px {layout.feet_y}px">
    <g class.picking={game.phase == :taking(turn)}>
      <Figure person={@person} mood={mood_on(turn)}/>
      <circle class="shield" cx="5.6" cy="-7.6" r="4.7"/>
      if game.phase != :choosing {
        <text class="blazon" x="5.6" y="-5.5">{letter(portion)}</text>
      }
    </g>
    <text class="name" y="-31.5">{name_of(@person)}</text>
    if mood_on(turn) == :sour {
      <path class="bolt" d="M0 -40l-2 3.4l3.6 -3.4"/>
      <path
        class="cloud"
        d="M-4 -40a2.2 2.2 0 0 1 0 -4.4a3.4 3.4 0 0 1 6.6 -.6a2.6 2.6 0 1 1 1.4 5Z"
      />
    }
  </g>
}
