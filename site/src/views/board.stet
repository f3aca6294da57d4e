// The picture of the street, with everyone on it.
import ../game
import ../rules/envy { Mood, mood_after }
import ../rules/judge { Goal, Ruling }
import ../rules/people { Person }
import ../rules/physics { Puck }
import ../rules/tracks { Track, tracks_before }
import ../workshop
import ./aiming { Arrows, Route }
import ./arranging { Bounds }
import ./dragging { one_drag }
import ./face { Face, mood_name }
import ./remarks { Remarks }
import ./scenery { Scenery, point, size }

pub view Board() {
  live green = Person.all.filter(person => mood_after(game.changes, person) == :green)
  live is_aiming = game.can_aim and game.is_up_to_date

  <Frame drag={aiming.drag} is_ready={game.can_aim} green={@green}>
    <Tracks/>
    if @is_aiming { <Route/> }
    for puck in game.pucks {
      <Piece puck={puck} mood={mood_after(game.changes, puck.person)}/>
    }
    if @is_aiming { <Arrows/> }
    for puck in game.pucks {
      <NameTag puck={puck} goal={game.attempt.puzzle.goal} ruling={game.ruling}/>
    }
    <Remarks/>
  </Frame>
}

// The street that's being built in the workshop.
pub view DraftBoard() {
  live goal = workshop.draft.layout.goal()

  <Frame drag={arranging.drag} is_ready green={[:gus]}>
    <g aria-hidden="true">
      for puck in arranging.at_home {
        <g class="at-home" transform="translate({point(puck.position)})">
          <Face person={puck.person} mood={:content}/>
        </g>
      }
    </g>
    <Bounds/>
    for puck in arranging.pucks { <Piece puck={puck} mood={mood_after([], puck.person)}/> }
    for puck in arranging.pucks {
      <NameTag puck={puck} goal={@goal} ruling={@goal.judge([])}/>
    }
  </Frame>
}

// The empty street, on which `drag` follows the pointer. Those in `green` have green lawns.
view Frame<T: Copy + Owned>(drag: one_drag<T>, is_ready: Bool, green: [Person], children: view()) {
  <svg
    id="board"
    class="board"
    viewBox="{-size / 2.0} {-size / 2.0} {size} {size}"
    role="group"
    aria-label="The cul-de-sac"
    class.ready={is_ready}
    on.pointerdown={drag.press(event)}
    on.pointermove={drag.move(event)}
    on.pointerup={drag.lift(event)}
    on.pointercancel={drag.call_off()}
  >
    <g aria-hidden="true"><Scenery green={green}/></g>
    children()
  </svg>
}

fn outline(tracks: [Track]) -> Text {
  tracks.map(track => "M{point(track.from)} L{point(track.to)}").join(" ")
}

view Tracks() {
  live tracks = tracks_before(game.attempt, game.now)

  <path class="track plain-track" d={outline(@tracks.filter(track => not track.is_green))}/>
  <path class="track green-track" d={outline(@tracks.filter(track => track.is_green))}/>
}

view Piece(puck: Puck, mood: Mood) {
  <g
    class="puck puck-{puck.person.name}"
    role="img"
    aria-label="{puck.person.title}, {mood_name(mood)}"
    transform="translate({point(puck.position)})"
  >
    <circle class="glow" class.lit={mood == :green} r="36"/>
    <circle class="shadow" cy="4" r="27"/>
    <Face person={puck.person} mood={mood}/>
  </g>
}

// These are drawn after all of the pucks, so that none is hidden.
view NameTag(puck: Puck, goal: Goal, ruling: Ruling) {
  live places_ahead = goal.order[ruling.done..].find(puck.person)

  <g class="tag" aria-hidden="true" transform="translate({point(puck.position)})">
    <text class="name" y="49">{puck.person.title}</text>
    <g class="mark mark-{puck.person.name}" transform="translate(25 -25)">
      if goal.spared.has(puck.person) or ruling.slip?.who == puck.person {
        <circle class="forbidden" r="13"/>
        <path d="M-5 -5 l10 10 m0 -10 l-10 10"/>
      } else if @places_ahead is some(ahead) {
        <circle class.next={ahead == 0} r="13"/>
        <text y="6">{ruling.done + ahead + 1}</text>
      }
    </g>
  </g>
}
