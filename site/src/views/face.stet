// The neighbors' faces. A mood shows in the expression as well as in the color.
import ../rules/envy { Mood }
import ../rules/people { Person }

table hair(person: Person) -> Literal {
  :gus     => "M-23 -9 A25 25 0 0 1 23 -9 h5 q3 4 -2 4 h-49 z"
  :ada     => "M-23 11 A25.5 25.5 0 1 1 23 11 Q19 2 18 -9 Q0 -7 -8 -16 Q-12 -9 -18 -8 Q-19 2 -23 11"
  :ben     => "M-24 -8 A25 25 0 0 1 24 -8 l-7 -6 l-5 3 l-6 -5 l-6 4 l-7 -5 l-5 5 l-5 -2 z"
  :cleo    => "M-22 2 a8 8 0 0 1 -2 -14 a9 9 0 0 1 12 -11 a14 11 0 0 1 24 0 a9 9 0 0 1 12 11 a8 8 0 0 1 -2 14 q-1 -16 -22 -16 t-22 16"
  :grandma => "M-25 0 A25 25 0 0 1 -8 -24 a9 9 0 1 1 16 0 A25 25 0 0 1 25 0 Q18 -12 0 -16 Q-18 -12 -25 0"
  :dev     => "M-24 -6 A25 25 0 0 1 4 -25 q14 -6 17 2 q5 8 3 17 q-4 -8 -9 -9 q-20 5 -33 1 z M-8 24 l8 -5 l8 5 q-8 3 -16 0"
  :elsa    => "M-24 0 a6 9 20 1 0 2 6 Q-20 -8 0 -17 Q20 -8 22 6 a6 9 -20 1 0 2 -6 A24.2 25.5 0 0 0 -24 0"
  :hank    => "M-22 2 q-2 -11 6 -17 q1 9 -6 17 M22 2 q2 -11 -6 -17 q-1 9 6 17 M-11 12 q3 -8 11 -5 q8 -3 11 5 q-11 -3 -22 0"
  :iris    => "M-20 13 A24 24 0 1 1 20 13 L18 -11 H-18 z"
}

// Gus is the only one who enjoys being green.
table mouth(person: Person, mood: Mood) -> Literal {
  _    | :content    => "M-7 12 q7 7 14 0"
  _    | :tempted(_) => "M-6 15 l12 -2"
  :gus | :green      => "M-9 12 q11 9 20 -3"
  _    | :green      => "M-8 16 q4 -5 8 -2 t8 -2"
}

table brows(mood: Mood) -> Literal {
  :content    => ""
  :tempted(_) => "M-14 -5 h9 M4 -8 q5 -4 10 0"
  :green      => "M-16 -7 l12 4 M16 -7 l-12 4"
}

pub fn mood_name(mood: Mood) -> Literal {
  match mood {
    :content => "content"
    :tempted(_) => "tempted"
    :green => "green"
  }
}

// This is drawn around the origin, at the size of a puck.
pub view Face(person: Person, mood: Mood) {
  <g class="face person-{person.name} mood-{mood_name(mood)} temper-{person.temper.name}">
    <circle class="skin" r="25"/>
    if mood is :tempted(_) { <path class="tinge" d="M0 -25 a25 25 0 0 1 0 50 z"/> }
    <circle class="rim" r="25"/>
    <path class="hair" d={hair(person)}/>
    if person.temper == :stubborn {
      // The rim is in two halves, one for each green puck that it takes.
      <path class="half" class.lit={mood != :content} d="M4 -24.2 a24.5 24.5 0 0 1 0 48.4"/>
      <path class="half" class.lit={mood == :green} d="M-4 -24.2 a24.5 24.5 0 0 0 0 48.4"/>
    }
    <Eyes person={person} mood={mood}/>
    <path class="line" d="{mouth(person, mood)} {brows(mood)}"/>
  </g>
}

view Eyes(person: Person, mood: Mood) {
  for x in [-9, 9] {
    if person == :grandma {
      <circle class="lens" cx={x} cy="1" r="7"/>
      <path class="line" d="M{x - 3} 2 q3 -4 6 0"/>
    } else {
      <ellipse class="eye" cx={x} cy="1" rx="5.5" ry={if mood == :green { 4.0 } else { 5.5 }}/>
      <circle class="pupil" cx={if mood == :content { x } else { x + 2 }} cy="1" r="2.8"/>
    }
  }
}

// A face by itself, to go beside some words.
pub view Portrait(person: Person, mood: Mood) {
  <svg class="portrait" viewBox="-30 -30 60 60" aria-hidden="true">
    <Face person={person} mood={mood}/>
  </svg>
}
