// What the player is shown of a shot before taking it. It's read from the real slide, so it can't
// mislead, but it stops early enough to leave a puzzle.
import ./physics { Frame, Slide, puck_of }
import ./street { puck_radius }
import ./vector { Vector }

// `path` is Gus's route as far as his first neighbor or his second wall. If it ends at a neighbor,
// `partings` has the way that each of the two will go.
pub data Guide { path: List<Vector>, partings: List<Parting> = [] }
pub data Parting { from: Vector, to: Vector }

// The length of a parting for a puck that leaves with all of Gus's speed.
const longest_parting = 70.0

pub fn guide_to(slide: Slide) -> Guide {
  struck = puck_of(slide.frames[0].pucks, :gus)
  var path: List<Vector> = [struck.position]
  for index, impact in slide.impacts {
    frame = slide.frames[index + 1]
    path.push(puck_of(frame.pucks, :gus).position)
    if impact.obstacle is :neighbor(_) {
      return Guide { path, partings: partings_in(frame, struck.velocity.length()) }
    }

    if index == 1 { return Guide { path } }
  }

  path.push(puck_of(slide.resting, :gus).position)
  Guide { path }
}

// Each starts at the rim of its puck.
fn partings_in(frame: Frame, full_speed: F64) -> List<Parting> {
  frame.pucks.filter(puck => puck.velocity.length() > full_speed / 20.0).map(puck => {
    from = puck.position + puck.velocity * (puck_radius / puck.velocity.length())
    Parting { from, to: from + puck.velocity * (longest_parting / full_speed) }
  })
}
