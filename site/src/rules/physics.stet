// Slides the pucks from one collision to the next.
//
// Time is counted in ticks. Friction slows every puck by the same proportion, so they all stop
// together, and ticks can be spaced so that each puck keeps a steady velocity between collisions.
// That makes every collision the root of an equation, whatever the frame rate. Playback supplies
// the slowing down.
import ./people { Person }
import ./street { Wall }
import ./vector { Vector }

pub const ticks_per_slide = 1_000_000

// A puck that skims the bend can bounce almost without end, so after this many everything stops.
const most_impacts = 2000

// Pucks that would only just touch in passing miss. This is enough that rounding can't make it a
// hit, and any more would break links that rely on a thin one.
const graze_margin = 1e-9

pub type Tick = Int where 0 <= it < ticks_per_slide
pub data Puck { key person: Person, position: Vector, velocity: Vector = Vector {} }
pub type Obstacle = neighbor(Person) | wall(Wall)
pub data Impact { tick: Tick, person: Person, obstacle: Obstacle }

// The pucks as they leave an impact, or as they're struck.
pub data Frame { tick: Tick, pucks: List<Puck> }

// One shot from start to finish. There's a frame for the strike, and then one for each impact.
pub data Slide { frames: List<Frame>, impacts: List<Impact>, resting: List<Puck> }

pub fn slide(pucks: [Puck], limit: Int = most_impacts) -> Slide {
  claim terminates
  claim every i in 1..result.impacts.size { result.impacts[i - 1].tick <= result.impacts[i].tick }
  claim result.impacts.size <= max(limit, 0) and result.impacts.size < result.frames.size
  claim identical(result.frames[0], Frame { tick: 0, pucks })

  // Each impact is the first of all that were due, and the pucks go on from there.
  claim every i, impact in result.impacts { result.frames[i].is_next(impact) }
  claim every i, impact in result.impacts {
    identical(result.frames[i + 1], result.frames[i].after(impact))
  }

  // Short of the limit, no impact is left out, and the pucks slide on to the end.
  spec last = result.frames[result.impacts.size]
  claim if result.impacts.size < limit {
    every impact: Impact { not last.is_due(impact) }
  }

  claim identical(
    result.resting,
    at_rest(if result.impacts.size < limit { last.pucks_at(ticks_per_slide) } else { last.pucks }),
  )

  var frame = Frame { tick: 0, pucks }
  var frames: List<Frame> = [frame], impacts = List<Impact>()
  for _ in 0..limit {
    invariant frames.size == impacts.size + 1 and identical(frames[impacts.size], frame)
    invariant every earlier in impacts { earlier.tick <= frame.tick }

    // The tie rule holds of a whole shot because it's applied afresh to each frame.
    invariant every i, earlier in impacts { frames[i].is_next(earlier) }

    impact = first_of(frame.coming_impacts())
      else return Slide { frames, impacts, resting: at_rest(frame.pucks_at(ticks_per_slide)) }

    frame = frame.after(impact)
    frames.push(frame)
    impacts.push(impact)
  }

  resting = at_rest(frame.pucks)
  frames.push(Frame { tick: frame.tick, pucks: resting })
  Slide { frames, impacts, resting }
}

// The impact to deal with next: the earliest. Among those in the same tick, it's the one with the
// lowest house number, and then the lowest other house number, with walls after people.
pub fn first_of(impacts: [Impact]) -> Impact? {
  claim (result is none) == impacts.is_empty()
  claim if result is some(first) {
    impacts.has(first) and every other in impacts { other == first or goes_before(first, other) }
  }

  impacts.min_by(impact => (impact.tick, impact.person.house, impact.obstacle.rank()))
}

spec fn goes_before(one: Impact, other: Impact) -> Bool {
  if one.tick != other.tick { return one.tick < other.tick }
  if one.person != other.person { return one.person.house < other.person.house }
  match (one.obstacle, other.obstacle) {
    (:neighbor(a), :neighbor(b)) => a.house < b.house
    (:neighbor(_), :wall(_)) => true
    (:wall(_), :neighbor(_)) => false
    (:wall(a), :wall(b)) => Int(a) < Int(b)
  }
}

// Whether this impact would happen, if nothing else got in its way. A pair of pucks goes under the
// lower house number, which is what `goes_before` looks at first.
spec fn Frame.is_due(self, impact: Impact) -> Bool {
  opaque

  any puck in @pucks {
    puck.person == impact.person and match impact.obstacle {
      :wall(wall) => @tick_after(wall.time_to_hit(puck.position, puck.velocity)) == impact.tick
      :neighbor(person) => puck.person.house < person.house and any other in @pucks {
        other.person == person and @tick_after(puck.time_to_meet(other)) == impact.tick
      }
    }
  }
}

spec fn Frame.is_next(self, impact: Impact) -> Bool {
  @is_due(impact) and every other: Impact {
    if @is_due(other) { other == impact or goes_before(impact, other) }
  }
}

fn Obstacle.rank(self) -> Int {
  match self {
    :neighbor(person) => person.house
    :wall(wall) => 100 + Int(wall)
  }
}

// Every impact that would happen before the slide ends, if nothing else got in its way. A pair of
// pucks is listed under the lower house number.
fn Frame.coming_impacts(self) -> List<Impact> {
  claim every impact in result { impact.tick >= @tick }
  claim every impact in result { @is_due(impact) }
  claim every impact: Impact {
    if @is_due(impact) { result.has(impact) }
  }

  var impacts = List<Impact>()
  for puck in @pucks {
    for other in @pucks {
      if other.person.house <= puck.person.house { continue }
      tick = @tick_after(puck.time_to_meet(other)) else continue
      impacts.push(Impact { tick, person: puck.person, obstacle: :neighbor(other.person) })
    }

    for wall in Wall.all {
      tick = @tick_after(wall.time_to_hit(puck.position, puck.velocity)) else continue
      impacts.push(Impact { tick, person: puck.person, obstacle: :wall(wall) })
    }
  }

  impacts
}

// This rounds down, so pucks bounce just short of touching and never overlap.
fn Frame.tick_after(self, wait: F64?) -> Tick? {
  Tick.of(@tick + (try wait).floor().to_int_clamped(0, ticks_per_slide))
}

fn Puck.time_to_meet(self, other: Puck) -> F64? {
  street.time_to_meet(
    @position - other.position,
    @velocity - other.velocity,
    2.0 * street.puck_radius,
    margin: graze_margin,
  )
}

fn Frame.pucks_at(self, tick: Int) -> List<Puck> {
  // Each puck goes straight on, at a steady speed.
  claim result.size == @pucks.size
  claim every i, puck in @pucks {
    identical(result[i], Puck {
      ..puck,
      position: puck.position + puck.velocity * F64(tick - @tick),
    })
  }

  @pucks.map(puck => Puck { ..puck, position: puck.position + puck.velocity * F64(tick - @tick) })
}

fn Frame.after(self, impact: Impact) -> Frame {
  // Nobody comes or goes, and only those in the impact change course.
  claim result.tick == impact.tick and result.pucks.size == @pucks.size
  claim every i, puck in @pucks { result.pucks[i].person == puck.person }
  claim every i, puck in @pucks {
    puck.person == impact.person
      or impact.obstacle == :neighbor(puck.person)
      or identical(result.pucks[i].velocity, puck.velocity)
  }

  // A bounce doesn't shift anyone from where they've slid to.
  claim every i, puck in @pucks_at(impact.tick) {
    identical(result.pucks[i].position, puck.position)
  }

  moved = @pucks_at(impact.tick)
  pucks = moved.map(puck => Puck { ..puck, velocity: puck.velocity_after(impact, moved) })
  Frame { tick: impact.tick, pucks }
}

fn Puck.velocity_after(self, impact: Impact, pucks: [Puck]) -> Vector {
  match impact.obstacle {
    :wall(wall) if @person == impact.person => wall.rebound(@position, @velocity)
    :neighbor(other) if @person == impact.person => @rebound(puck_of(pucks, other))
    :neighbor(other) if @person == other => @rebound(puck_of(pucks, impact.person))
    else => @velocity
  }
}

// Pucks all weigh the same, except that Grandma doesn't budge.
fn Puck.rebound(self, other: Puck) -> Vector {
  share = if @person == :grandma { 0.0 } else if other.person == :grandma { 2.0 } else { 1.0 }
  @velocity - (@velocity - other.velocity).along(@position - other.position) * share
}

fn at_rest(pucks: [Puck]) -> List<Puck> {
  // Everyone stops where they are, so no motion is left over for the next shot.
  claim result.size == pucks.size
  claim every i, puck in pucks {
    result[i].person == puck.person and identical(result[i].position, puck.position)
  }

  claim every puck in result { puck.velocity.x == 0.0 and puck.velocity.y == 0.0 }

  pucks.map(puck => Puck { ..puck, velocity: Vector {} })
}

pub fn puck_of(pucks: [Puck], person: Person) -> Puck {
  pucks.first_where(puck => puck.person == person) else panic("{person.title} isn't on the street")
}

pub fn Slide.pucks_at(self, tick: Int) -> List<Puck> {
  if tick >= ticks_per_slide { return @resting }
  frame = @frames.last_where(frame => frame.tick <= tick) else panic("the slide hadn't begun")
  frame.pucks_at(tick)
}
