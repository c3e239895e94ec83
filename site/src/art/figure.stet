// The people. A figure stands on the origin, and is about thirty units tall. Where a neighbor is
// optional, none stands for the player.
import ../rules/people { Neighbor }

pub type Mood = calm | glad | sour

type Headwear = bare | braids | kerchief | helmet | cap | bald

table look(person: Neighbor?) -> (Headwear, Bool) {
  some(:gunnhild) => (:kerchief, false)
  some(:ketil)    => (:cap, true)
  some(:thora)    => (:braids, false)
  some(:ulf)      => (:helmet, true)
  some(:sigrid)   => (:braids, false)
  some(:orm)      => (:bald, true)
  some(:asa)      => (:kerchief, false)
  some(:hrafn)    => (:bare, true)
  none            => (:bare, false)
}

// The class that gives an element this person's colors, as --coat and --hair.
pub fn colors(person: Neighbor?) -> HtmlName {
  if person is some(neighbor) { "who-{neighbor.name}" } else { "who-you" }
}

pub view Figure(person: Neighbor?, mood: Mood) {
  <g class={colors(person)}>
    <ellipse class="shadow" rx="7.5" ry="1.4"/>
    <path class="boots" d="M-4 -4V0H-1V-4ZM1 -4V0H4V-4Z"/>
    if person is none {
      <path class="knife" d="M-8 0V-21C-11.5 -22 -11.5 -28 -8 -31V-21"/>
    }
    <path class="coat" d="M-6.6 -3C-6.6 -12 -5.5 -17 0 -17C5.5 -17 6.6 -12 6.6 -3Z"/>
    <path class="belt" d="M-6.3 -7.5H6.3"/>
    <g transform="translate(0 -20.5)"><Head person={person} mood={mood}/></g>
  </g>
}

// A face to set beside a name.
pub view Portrait(person: Neighbor?, mood: Mood = :calm) {
  <svg class="portrait {colors(person)}" viewBox="-9 -9.5 18 18" aria-hidden="true">
    <path class="coat" d="M-7 12C-7 6 -5 4 0 4C5 4 7 6 7 12Z"/>
    <Head person={person} mood={mood}/>
  </svg>
}

view Head(person: Neighbor?, mood: Mood) {
  (headwear, has_beard) = look(person)

  if headwear == :braids {
    <path
      class="hair"
      d="M-5.4 -1C-7.4 3 -7 7 -5.4 10C-3.6 7 -3.6 3 -4 0ZM5.4 -1C7.4 3 7 7 5.4 10C3.6 7 3.6 3 4 0Z"
    />
  }
  if headwear == :kerchief {
    <path class="linen" d="M-6.4 5C-8 -3 -5 -7 0 -7C5 -7 8 -3 6.4 5Z"/>
  }
  <circle class="skin" r="5.3"/>
  if has_beard {
    <path
      class="hair"
      d="M-5.3 0C-5.6 6 -2 8.6 0 9.2C2 8.6 5.6 6 5.3 0C4 2 2 1.4 0 1.4C-2 1.4 -4 2 -5.3 0Z"
    />
    <ellipse class="lips" cy="3.2" rx="2.3" ry="1.4"/>
  }
  match headwear {
    :bare => <path
      class="hair"
      d="M-5.6 .5C-7 -5 -3 -6.8 0 -6.6C4 -7 7 -4 5.6 .5C4.6 -1 4.4 -2.4 3.6 -3.4C1 -2.2 -2 -2.6 -3.8 -3.4C-4.4 -2.4 -4.8 -1 -5.6 .5Z"
    />
    :braids | :kerchief => <path
      class="hair"
      d="M-5.5 0C-6 -8 6 -8 5.5 0C4 -1.6 1.6 -2.6 0 -4.2C-1.6 -2.6 -4 -1.6 -5.5 0Z"
    />
    :helmet => <path
      class="iron"
      d="M-5.7 -2C-5.5 -6 -2 -8 0 -8.8C2 -8 5.5 -6 5.7 -2H.7V1H-.7V-2Z"
    />
    :cap => <path
      class="coat"
      d="M-5.6 -2.2C-5.6 -7 0 -9.6 6.6 -7.4C5.4 -6 5.6 -4 5.6 -2.2Q0 -4 -5.6 -2.2Z"
    />
    :bald => <path class="line" d="M-2 -3.4Q0 -3.9 2 -3.4"/>
  }
  <path class="eyes" d="M-2.1 -.4v.2M2.1 -.4v.2"/>
  <path class="line" d={expression(mood)}/>
}

table expression(mood: Mood) -> Literal {
  :calm => "M-1.2 3Q0 3.6 1.2 3"
  :glad => "M-1.7 2.5Q0 4.8 1.7 2.5"
  :sour => "M-1.4 3.7Q0 2.3 1.4 3.7M-3.4 -2L-1 -1M3.4 -2L1 -1"
}
