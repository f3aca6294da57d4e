// The tracks that the pucks leave behind them during a shot.
import ./attempt { Attempt }
import ./envy { mood_after }
import ./physics { puck_of, ticks_per_slide }
import ./vector { Vector }

pub data Track { from: Vector, to: Vector, is_green: Bool }

// The tracks of whichever shot was playing just before `now`, as far as it had got.
pub fn tracks_before(attempt: Attempt, now: Int) -> List<Track> {
  var tracks = List<Track>()
  index = (now - 1).floor_div(ticks_per_slide)
  shot = attempt.shots.get(index) else return tracks
  start = index * ticks_per_slide
  frames = shot.slide.frames.filter(frame => start + frame.tick < now)
  for i, frame in frames {
    next = frames.get(i + 1)?.pucks else attempt.pucks_at(now)
    changes = attempt.changes_before(start + frame.tick + 1)
    for puck in frame.pucks {
      to = puck_of(next, puck.person).position
      is_green = mood_after(changes, puck.person) == :green
      if to != puck.position { tracks.push(Track { from: puck.position, to, is_green }) }
    }
  }

  tracks
}
