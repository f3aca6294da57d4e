import ./aim { Aim }
import ./attempt { played }
import ./campaign

test "a track stops being green where Grandma cures its puck" {
  // Gus meets her head on at y = 124, with 144 of his 320 still to travel.
  attempt = played(campaign.puzzles[5], [Aim(0.0, 20)])
  tracks = tracks_before(attempt, attempt.end_time())
  expect tracks.map(track => (track.from.y.round(), track.to.y.round(), track.is_green))
    == [(300.0, 124.0, true), (124.0, 268.0, false)]
}
