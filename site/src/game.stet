// The state of play. A shot is worked out in full as it's taken, and then `now` moves through it.
import router

import ./addresses
import ./rules/aim { Aim }
import ./rules/attempt { Attempt }
import ./rules/pace
import ./rules/physics { ticks_per_slide }
import ./rules/visit { Visit }
import ./rules/wording
import ./shelf
import ./sound
import ./stars

const first_aim = Aim(0.0, 40)

pub var visit = addresses.route.visit
pub var attempt = Attempt(@visit.puzzle())
pub var aim = first_aim

// The moment of the attempt that's on show.
pub var now = 0

// The attempt is at the puzzle that its stars will go to, and the moment on show is within it.
tested claim @attempt.puzzle == @visit.puzzle()
tested claim 0 <= @now <= @attempt.end_time()

// The address leads to the puzzle on show, so that a reload or Back comes to the same one.
tested claim addresses.route.visit == @visit

// In a trial, this comes from the maker's best win, and is none until there is one.
pub live par: Int? = if @visit is :trial(id, _) {
  shelf.draft_of(id).par()
} else {
  @attempt.puzzle.par()
}

pub live pucks = @attempt.pucks_at(@now)
pub live changes = @attempt.changes_before(@now)
pub live ruling = @attempt.puzzle.goal.judge(@changes)

// The diagram keeps up with a shot, and doesn't run ahead of it.
pub live known_changes = if shoot.running { @changes } else { @attempt.history.changes }

// How the attempt stands. This stays open until the pucks stop, so as not to spoil the ending.
pub live outcome = if shoot.running { :open } else { @attempt.outcome() }
pub live report = if shoot.running { none } else { wording.report_on(@attempt, @par) }
pub live can_aim = not shoot.running and @outcome == :open
pub live can_review = not shoot.running and not @attempt.shots.is_empty()
pub live can_adopt = @visit is :trial(_, _) and @can_review and not @attempt.chain().is_empty()
pub live is_up_to_date = @now == @attempt.end_time()

task follow_address {
  restart on addresses.route

  open(addresses.route.visit)
  if addresses.route.redirect is some(address) { router.replace(address) }
}

fn open(chosen: Visit) {
  if chosen == @visit { return }
  @visit = chosen
  @aim = first_aim
  switch_to(Attempt(chosen.puzzle()))
}

// Aiming ends any look back at earlier shots.
pub fn set_aim(degrees: F64, power: Int) {
  if not @can_aim { return }
  @aim = Aim(degrees, power)
  seek(@attempt.end_time())
}

pub action shoot() {
  skip if running

  if @attempt.outcome() != :open { return }
  replay.stop()
  @now = @attempt.end_time()
  @attempt.shoot(@aim)
  sound.strike()
  await finish_shot()
  if @attempt.outcome() == :solved {
    if @visit is :trial(id, _) {
      shelf.record_win(id, @attempt.aims())
    } else {
      stars.save(@visit, @attempt.stars())
    }

    sound.fanfare()
  }
}

// Plays on from the moment on show, or from the start if that's the end.
pub action replay() {
  restart if running

  if not @can_review { return }
  if @is_up_to_date { @now = 0 }
  while not @is_up_to_date { await finish_shot() }
}

pub fn seek(time: Int) {
  if not @can_review { return }
  replay.stop()
  @now = time.clamp(0, @attempt.end_time())
}

// Moves `now` on to the end of the shot that it's in.
fn finish_shot() {
  shot = @now / ticks_per_slide
  duration = pace.milliseconds_for(@attempt.shots[shot].aim)
  var elapsed = duration * pace.share_at(@now % ticks_per_slide)
  var last_frame = await Window.next_frame()
  while elapsed < duration {
    frame = await Window.next_frame()

    // A hidden tab gets no frames, so a long gap counts as a short one.
    elapsed += min(frame - last_frame, 100.0)
    last_frame = frame
    reached = max(@now, shot * ticks_per_slide + pace.tick_at(elapsed / duration))
    sound.play_between(@attempt, @now, reached)
    @now = reached
  }
}

// Lines up the next shot of the known solution. If the player has strayed from it, this starts
// over.
pub fn show_how() {
  if shoot.running or @visit is :trial(_, _) { return }
  solution = copy @attempt.puzzle.solution
  is_on_course =
    @can_aim and @attempt.shots.size < solution.size and solution.starts_with(@attempt.aims())
  switch_to(if is_on_course { @attempt } else { Attempt(@attempt.puzzle) })
  @aim = solution[@attempt.shots.size]
}

// Both of these bring back the aim that was used, so that it can be adjusted.
pub fn take_back() {
  @aim = @attempt.aims().last() else return
  switch_to(@attempt.taken_back())
}

pub fn start_over() {
  @aim = @attempt.aims().first() else return
  switch_to(Attempt(@attempt.puzzle))
}

// Makes what happened in a trial its goal, and goes back to the workshop. This fails if the edit is
// refused.
pub fn adopt() {
  :trial(id, _) = @visit else return
  if not @can_adopt { return }
  shelf.change(id, draft => draft.adopt(@attempt))
  router.push(addresses.of_workshop(id))
}

fn switch_to(take other: Attempt) {
  shoot.stop()
  replay.stop()
  @attempt = other
  @now = @attempt.end_time()
}
