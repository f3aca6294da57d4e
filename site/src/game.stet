// The state of play.
import ./rules/attempt { Attempt }
import ./rules/campaign

pub var attempt = Attempt(campaign.puzzles[0])

// The moment of the attempt that's on show.
pub var now = 0

pub live pucks = @attempt.pucks_at(@now)
pub live changes = @attempt.changes_before(@now)
