// The branching diagram. It grows while a shot plays, and each row has its change in words.
import ../game
import ../rules/diagram { Branch, Diagram, Spot, diagram_of }
import ../rules/envy { Mood, mood_after }
import ../rules/people { Person }
import ../rules/wording
import ./face { Face, mood_name }

const row_height = 42
const face_radius = 16

// The picture is drawn for a font of 16 pixels, and grows with a larger one, as its words do.
const font_size = 16.0

// The style sheets get this as --row-height, so that each row of words is level with its branch.
pub const row_height_in_rems: F64 = F64(row_height) / font_size

fn in_ems(length: Int) -> Text { "{F64(length) / font_size}em" }

fn lane_width(diagram: Diagram) -> Int { (170 / diagram.lanes.size).clamp(23, 48) }
fn x_of(spot: Spot, spacing: Int) -> Int { face_radius + 4 + spot.lane * spacing }
fn y_of(spot: Spot) -> Int { spot.row * row_height + row_height / 2 }

// Down the giver's lane, round a corner, and across to the edge of the receiver's face.
fn route(branch: Branch, spacing: Int) -> Text {
  (from, to) = (x_of(branch.source, spacing), x_of(branch.spot, spacing))
  side = if to > from { 1 } else { -1 }
  bend = min(spacing - face_radius - 5, 14)
  "M{from} {y_of(branch.source)} V{y_of(branch.spot) - bend} q0 {bend} {side * bend} {bend} H{to - side * (face_radius + 4)}"
}

pub view Grapevine() {
  live diagram = diagram_of(game.known_changes)

  <div class="vine" role="group" aria-label="Diagram" follow={@diagram.branches.size}>
    <Branches diagram={@diagram}/>
    <ol aria-live="polite">
      <li>
        <button class="plain step" on.click={game.seek(0)}>
          <b>"Gus got a mower"</b><small>"and it all began"</small>
        </button>
      </li>
      for branch in @diagram.branches key branch.spot.row { <Step branch={branch}/> }
    </ol>
  </div>
  if game.attempt.shots.is_empty() {
    <p class="waiting">"Take a shot, and every change of heart will branch off from here."</p>
  }
}

view Step(branch: Branch) {
  live words = wording.describe(branch.change)
  live is_slip =
    game.attempt.puzzle.goal.judge(game.known_changes[..branch.spot.row]).slip == branch.change

  <li class.slip={@is_slip} class.to-come={branch.change.time >= game.now}>
    <button class="plain step" on.click={game.seek(branch.change.time + 1)}>
      <b>{@words.headline}</b>
      <small>{@words.detail}</small>
    </button>
  </li>
}

// Where room is short, the style sheet narrows this picture to make way for the words. Its rows
// keep their height, so the lines are squeezed sideways, and each face shrinks within its own row.
view Branches(diagram: Diagram) {
  live spacing = lane_width(diagram)
  live width = (diagram.lanes.size - 1) * @spacing + 2 * (face_radius + 4)
  live height = (diagram.branches.size + 1) * row_height

  <svg class="picture" width={in_ems(@width)} height={in_ems(@height)} aria-hidden="true">
    for tip in ["green", "tempted", "content"] {
      <marker
        id="tip-{tip}"
        class="to-{tip}"
        viewBox="0 0 10 10"
        refX="5"
        refY="5"
        markerWidth="3"
        markerHeight="3"
        orient="auto"
      >
        <path d="M0 0 L10 5 L0 10 z"/>
      </marker>
    }
    <svg viewBox="0 0 {@width} {@height}" preserveAspectRatio="none">
      // Dashed lines go first, so that a solid one covers them where they share a lane.
      for branch in diagram.branches.sorted_by(it => it.change.mood is not :tempted(_))
          key branch.spot.row {
        if branch.previous is some(previous) {
          <path
            class="thread"
            d="M{x_of(previous, @spacing)} {y_of(previous)} V{y_of(branch.spot)}"
          />
        }
        mood = mood_name(branch.change.mood)
        <path
          class="branch to-{mood} row-{branch.spot.row}"
          marker-end="url(#tip-{mood})"
          d={route(branch, @spacing)}
        />
      }
    </svg>
    for lane, person in diagram.lanes key person {
      if person is :gus | :grandma {
        <Node
          person={person}
          mood={mood_after([], person)}
          spot={Spot { row: 0, lane }}
          spacing={@spacing}
          width={@width}
        />
      }
    }
    for branch in diagram.branches key branch.spot.row {
      <Node
        person={branch.change.who}
        mood={branch.change.mood}
        spot={branch.spot}
        spacing={@spacing}
        width={@width}
      />
    }
  </svg>
}

view Node(person: Person, mood: Mood, spot: Spot, spacing: Int, width: Int) {
  live top = spot.row * row_height

  <svg y={in_ems(@top)} height={in_ems(row_height)} viewBox="0 {@top} {width} {row_height}">
    <g
      class="node row-{spot.row}"
      transform="translate({x_of(spot, spacing)} {y_of(spot)}) scale(0.6)"
    >
      <circle r="28"/>
      <Face person={person} mood={mood}/>
    </g>
  </svg>
}
