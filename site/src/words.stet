// What the page says about the people and the whales.
import ./layout { letter }
import ./rules/marks { Marks }
import ./rules/people { Need, Neighbor }
import ./rules/whales { Whale }
import ./rules/year { Year }
import ./rules/division { Division }
import ./rules/stranding { Stranding }

// The player is the one person who isn't a neighbor.
pub fn name_of(person: Neighbor?) -> Str { person?.title else "You" }

pub table arrival(whale: Whale) -> Str {
  :beluga   => "The thaw has left a whale between two farms, and you're trusted to divide it, so long as you choose last."
  :narwhal  => "Word of your knife has reached a third farm, just as a narwhal drifts in, tusk and all."
  :orca     => "An orca chased a seal too far up the sand on midsummer night."
  :right    => "At haymaking a right whale floats ashore, fat enough to bring another farm running."
  :humpback => "The first autumn gale throws a humpback over the skerries."
  :sperm    => "A sperm whale lies in the first snow with a head full of oil, and the whole fjord has come."
  :blue     => "At Yule the sea gives up the greatest whale that anyone has seen. It's the last of the year."
}

pub table wish(need: Need) -> Str {
  :lamps  => "Your lamps are dry, so you want blubber."
  :larder => "Your larder is bare, so you want meat."
  :roof   => "Your roof needs rafters, so you want bone."
  :feast  => "You have a wedding to feed, so you want meat and blubber."
  :boat   => "Your boat needs ribs and grease, so you want bone and blubber."
  :sledge => "You have a journey to make, so you want meat, and bone for a sledge."
  :debt   => "You have a fine to pay, and any goods will do."
}

pub table remark(neighbor: Neighbor, is_slighted: Bool) -> Str {
  :gunnhild | false => "That will feed all nine of us."
  :gunnhild | true  => "And what do I tell the children?"
  :ketil    | false => "A bright winter at my farm, then."
  :ketil    | true  => "I'll sit in the dark and think of you."
  :thora    | false => "There are forty combs in this."
  :thora    | true  => "I've carved better from a herring."
  :ulf      | false => "Lawfully done."
  :ulf      | true  => "The Althing will hear of this."
  :sigrid   | false => "Come by when it's salted."
  :sigrid   | true  => "My dog would send this back."
  :orm      | false => "She'll be afloat by spring."
  :orm      | true  => "I rowed three hours for this?"
  :asa      | false => "I dreamed it would be this one."
  :asa      | true  => "I see a hard winter for you."
  :hrafn    | false => "I may put you in a poem."
  :hrafn    | true  => "I will certainly put you in a poem."
}

pub fn taking(stranding: Stranding, division: Division, turn: Int) -> Text {
  "{stranding.queue[turn].title} takes {letter(division.picks[turn])}."
}

// The first whale teaches the game, a step for each star.
pub table advice(whale: Whale, stars: Int) -> Str {
  _       | 3 => "Nothing can beat that. Make the cut!"
  :beluga | 0 => "Drag the rope until your neighbor prefers the piece that you don't want."
  :beluga | _ => "Now drag just one end of the rope. A slanted cut can win you more."
  _       | _ => "Drag a rope to slide it, or one of its ends to slant it."
}

// Who gets each portion of the best division, from head to tail.
pub fn hint(stranding: Stranding, best: Division) -> Text {
  takers = List.filled_by(
    best.portions.size,
    portion => "{name_of(stranding.queue.get(best.turn_of(portion)))}",
  )
  "Aim for the outlined piece. From the head: {takers.join(", ")}."
}

pub fn verdict(score: Int, marks: Marks, slighted: [Neighbor]) -> Text {
  match marks.stars(score) {
    0 => "You keep {score}, less than a fair share. {opinion(slighted)}"
    1 => "You keep {score}, an honest share. There was {marks.best} to be had."
    2 => "You keep {score}, just {marks.best - score} short of the best. Shrewdly cut."
    else => "You keep {score}. No knife in Iceland could have done better."
  }
}

fn opinion(slighted: [Neighbor]) -> Text {
  names = listed(slighted.map(neighbor => "{neighbor.title}"))
  match slighted.size {
    0 => "The neighbors think you a fine cutter."
    1 => "{names} is slighted."
    else => "{names} are slighted."
  }
}

expect opinion([:ketil, :thora, :ulf]) == "Ketil, Thora and Ulf are slighted."

pub table byname(stars: Int) -> Str {
  0..=6   => "the Open-Handed"
  7..=11  => "the Even-Handed"
  12..=16 => "the Shrewd"
  17..=20 => "the Deep-Minded"
  else    => "Loki's Own Knife"
}

// A star at every whale is enough to be called even-handed, and only all 21 earn the last name.
expect [6, 7, 20, 21].map(stars => "{byname(stars)}")
  == ["the Open-Handed", "the Even-Handed", "the Deep-Minded", "Loki's Own Knife"]

pub fn summary(year: Year) -> Text {
  stars = "{year.stars()} of {3 * year.log.size} stars"
  "You kept {year.total()} of a possible {year.possible()}, and won {stars}."
}

// The year's results as plain text, which gives away none of the cuts.
pub fn boast(year: Year) -> Text {
  var text = "The Cutter Chooses Last, year {year.number}\n"
  for entry in year.log {
    stars = "★".repeat(entry.stars()) + "☆".repeat(3 - entry.stars())
    text.add("{stars} {entry.stranding.whale.title} {entry.score()}\n")
  }

  text + "Kept {year.total()} of a possible {year.possible()}"
}

// "A", "A and B" or "A, B and C".
pub fn listed(items: [Text]) -> Text {
  if items.size < 2 { return items.join("") }
  "{items[..items.size - 1].join(", ")} and {items[items.size - 1]}"
}

expect listed(["A"]) == "A" and listed(["A", "B", "C"]) == "A, B and C"

// A sentence for each pick that the tie rule settles.
pub fn ties(stranding: Stranding, division: Division) -> List<Text> {
  var sentences = List<Text>()
  for turn, neighbor in stranding.queue {
    others = division.tied_with(turn)
    if others.is_empty() { continue }
    pick = letter(division.picks[turn])
    tied = listed(["{pick}"] + others.map(other => "{letter(other)}"))
    sentences.push("{neighbor.title} values {tied} the same, and takes {pick}, nearer the head.")
  }

  sentences
}

// A sentence for each neighbor who gets too little, with what comes of it.
pub fn slights(stranding: Stranding, division: Division) -> List<Text> {
  var sentences = List<Text>()
  for turn, neighbor in stranding.queue {
    if not division.is_slighted(turn) { continue }
    share = "{division.worth_taken(turn)} of a fair {division.fair_share(neighbor.tastes)}"
    outcome = match stranding.next_turn(division, turn) {
      some(next) => "will pick {ordinals[next]} next time"
      none => "won't forget it"
    }

    sentences.push("{neighbor.title} is slighted, with {share}, and {outcome}.")
  }

  sentences
}

const ordinals: List<Text> = ["first", "second", "third", "fourth"]
