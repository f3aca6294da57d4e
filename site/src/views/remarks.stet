// A ripple where each change happens, and what its owner has to say about it from their house.
import ../game
import ../rules/envy { Change, Mood }
import ../rules/people { Person }
import ../rules/physics { puck_of }
import ../rules/vector { Vector }
import ./face { mood_name }
import ./scenery { house_of, point }

table remark(person: Person, mood: Mood) -> Str {
  :grandma | _           => "Have a cookie, dear."
  _        | :content    => "Mine’s fine, really."
  _        | :tempted(_) => "It’s only a mower."
  :gus     | :green      => "Wait, it’s mine!"
  :ada     | :green      => "Is that cordless?"
  :ben     | :green      => "A cup holder!"
  :cleo    | :green      => "I deserve one."
  :dev     | :green      => "Look at the stripes."
  :elsa    | :green      => "Does it come in red?"
  :hank    | :green      => "Fine. How much?"
  :iris    | :green      => "I’ll take two."
}

// The style sheet fades each of these out, a moment after its change puts it here.
pub view Remarks() {
  <g class="remarks" aria-hidden="true">
    for index, change in game.changes key index {
      <Ripple change={change}/>
      <Bubble person={change.who} mood={change.mood}/>
      if change.by == :grandma { <Bubble person={:grandma} mood={:content}/> }
    }
  </g>
}

view Ripple(change: Change) {
  live place = puck_of(game.attempt.pucks_at(change.time), change.who).position

  <circle class="ripple to-{mood_name(change.mood)}" cx={@place.x} cy={@place.y} r="30"/>
}

view Bubble(person: Person, mood: Mood) {
  // A bubble sits on the roof, and is moved in from the edges of the picture.
  live house = house_of(person)
  live place = Vector { x: @house.x.clamp(-345.0, 345.0), y: max(@house.y - 62.0, -426.0) }

  <g class="bubble" transform="translate({point(@place)})">
    <rect x="-98" y="-19" width="196" height="38" rx="19"/>
    <path d="M{@house.x - @place.x - 9.0} 18 l9 13 l9 -13"/>
    <text y="6">{remark(person, mood)}</text>
  </g>
}
