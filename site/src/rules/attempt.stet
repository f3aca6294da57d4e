// One try at a puzzle: the shots taken so far, and all that came of them.
import ./aim { Aim }
import ./envy { Bump, Change, History, mood_after }
import ./people { Person }
import ./physics { Impact, Puck, Slide, ticks_per_slide }
import ./puzzle { Puzzle }

pub data Shot { aim: Aim, slide: Slide }
pub type Outcome = open | solved | spoiled(slip: Change) | everyone_cured | out_of_shots

// Time runs on from one shot to the next, and each shot takes `ticks_per_slide`.
pub type Attempt {
  pub readonly puzzle: Puzzle,
  pub readonly shots: List<Shot>,
  pub readonly history: History,
}
  claim @shots.size <= @puzzle.shot_limit()
  claim every bump in @history.bumps { bump.time < @shots.size * ticks_per_slide }
  // The history has every shot's collisions between pucks, and no others.
  claim starts_fit(@shots) and @history.bumps == all_collisions(@shots)

pub fn Attempt.new(puzzle: Puzzle) -> Attempt {
  claim identical(result.puzzle, puzzle)
  claim result.shots.is_empty() and result.history.changes.is_empty()

  Attempt { puzzle, shots: [], history: History() }
}

pub fn Attempt.outcome(self) -> Outcome {
  claim (result == :solved) == @puzzle.goal.is_met_by(@history.changes)
  claim if result is :spoiled(slip) { @history.changes.has(slip) }
  claim if result == :open { @shots.size < @puzzle.shot_limit() }

  // It's spoiled exactly when the turnings have left the order, and the first to do so is blamed.
  spec goal = @puzzle.goal
  spec turned = @history.changes.filter(change => goal.watches(change)).map(change => change.who)
  claim (result is :spoiled(_)) == not goal.order.starts_with(turned)
  claim if result is :spoiled(slip) { goal.judge(@history.changes).slip == slip }

  // Otherwise, short of a win, it goes on for as long as someone is green and a shot is left.
  spec is_unfinished = goal.order.starts_with(turned) and turned.size < goal.order.size
  spec has_envy = any puck in @puzzle.pucks { mood_after(@history.changes, puck.person) == :green }
  spec has_shot = @shots.size < (if @puzzle.par() is some(par) { par + 2 } else { 4 })
  claim (result == :open) == (is_unfinished and has_envy and has_shot)
  claim (result == :everyone_cured) == (is_unfinished and not has_envy)
  claim (result == :out_of_shots) == (is_unfinished and has_envy and not has_shot)

  changes = @history.changes
  if @puzzle.goal.is_met_by(changes) { return :solved }
  if @puzzle.goal.judge(changes).slip is some(slip) { return :spoiled(slip) }
  if @puzzle.pucks.all(puck => mood_after(changes, puck.person) != :green) {
    return :everyone_cured
  }

  if @shots.size < @puzzle.shot_limit() { :open } else { :out_of_shots }
}

// Strikes Gus, unless the attempt is already over.
pub fn Attempt.shoot(edit self, aim: Aim) {
  spec start = old @shots.size * ticks_per_slide
  claim if old @outcome() != :open { identical(self, old self) }

  // The history gains exactly this shot's collisions between pucks, in the order they happened.
  claim if old @outcome() == :open {
    @shots.size == old @shots.size + 1
      and @history.bumps == old @history.bumps + collisions(@shots[@shots.size - 1].slide, start)
  }

  // The new shot is the one that the aim gives, and all that came before it stands.
  claim if old @outcome() == :open {
    identical(@shots, old @shots + [Shot { aim, slide: (old self).slide_for(aim) }])
  }

  claim identical(@puzzle, old @puzzle) and @history.changes.starts_with(old @history.changes)

  if @outcome() != :open { return }
  slide = @slide_for(aim)
  @history.record_all(bumps_in(slide, @end_time()))
  @shots.push(Shot { aim, slide })
}

// The time at which each of these shots starts is small enough for an Int.
spec fn starts_fit(shots: [Shot]) -> Bool { (shots.size - 1) * ticks_per_slide <= Int.max_value() }

spec fn all_collisions(shots: [Shot]) -> [Bump] {
  require starts_fit(shots)

  shot = shots.last() else return []
  earlier = shots[..shots.size - 1]
  all_collisions(earlier) + collisions(shot.slide, earlier.size * ticks_per_slide)
}

spec fn collisions(slide: Slide, start: Int) -> [Bump] {
  slide.impacts.filter_map(impact => bump_of(impact, start))
}

fn bumps_in(slide: Slide, start: Int) -> List<Bump> {
  proved require every i in 1..slide.impacts.size {
    slide.impacts[i - 1].tick <= slide.impacts[i].tick
  }

  claim result == collisions(slide, start)
  claim every bump in result { start <= bump.time < start + ticks_per_slide }
  claim every i in 1..result.size { result[i - 1].time <= result[i].time }

  slide.impacts.filter_map(impact => bump_of(impact, start))
}

fn bump_of(impact: Impact, start: Int) -> Bump? {
  claim (result is none) == (impact.obstacle is :wall(_))
  claim if result is some(bump) {
    bump.time == start + impact.tick
      and bump.first == impact.person
      and impact.obstacle == :neighbor(bump.second)
  }

  :neighbor(second) = impact.obstacle else return none
  Bump { time: start + impact.tick, first: impact.person, second }
}

// How the pucks would slide if this shot were taken next.
pub fn Attempt.slide_for(self, aim: Aim) -> Slide {
  claim identical(result, physics.slide(struck(resting_after(@puzzle, @shots), aim)))

  physics.slide(struck(@pucks_at(@end_time()), aim))
}

spec fn resting_after(puzzle: Puzzle, shots: [Shot]) -> [Puck] {
  if shots.last() is some(shot) { shot.slide.resting } else { puzzle.pucks }
}

fn struck(pucks: [Puck], aim: Aim) -> List<Puck> {
  // Only Gus is set moving, and he's to cover the aim's journey in one slide.
  claim result.size == pucks.size
  claim every i, puck in pucks {
    if puck.person == :gus {
      identical(result[i], Puck { ..puck, velocity: aim.journey() / F64(ticks_per_slide) })
    } else {
      identical(result[i], puck)
    }
  }

  velocity = aim.journey() / F64(ticks_per_slide)
  pucks.map(puck => if puck.person == :gus { Puck { ..puck, velocity } } else { puck })
}

// The attempt as it was before its latest shot.
pub fn Attempt.taken_back(self) -> Attempt { played(@puzzle, @aims()[..max(@shots.size - 1, 0)]) }

pub fn played(puzzle: Puzzle, aims: [Aim]) -> Attempt {
  // The aims are taken in order, until they run out or the attempt is over.
  claim identical(result.puzzle, puzzle) and result.shots.size <= aims.size
  claim every i, shot in result.shots { identical(shot.aim, aims[i]) }
  claim result.shots.size == aims.size or result.outcome() != :open

  var attempt = Attempt(puzzle)
  for aim in aims { attempt.shoot(aim) }
  attempt
}

pub fn Attempt.aims(self) -> List<Aim> { @shots.map(shot => shot.aim) }
pub fn Attempt.end_time(self) -> Int { @shots.size * ticks_per_slide }

// Everyone who has turned green, in order, and as often as they did.
pub fn Attempt.chain(self) -> List<Person> {
  @history.changes.filter(change => change.mood == :green).map(change => change.who)
}

pub fn Attempt.pucks_at(self, time: Int) -> List<Puck> {
  if @shots.get(time / ticks_per_slide) is some(shot) {
    return shot.slide.pucks_at(time % ticks_per_slide)
  }

  @shots.last()?.slide.resting else @puzzle.pucks
}

// What has happened by the moment `time`. A change at that very tick is still to come.
pub fn Attempt.changes_before(self, time: Int) -> List<Change> {
  claim @history.changes.starts_with(result)
  claim every i, change in @history.changes { (i < result.size) == (change.time < time) }
  claim if time >= @end_time() { result == @history.changes }

  @history.changes.filter(change => change.time < time)
}

// A win at par or better gets three stars, and each extra shot costs one. With no par it gets none.
pub fn Attempt.stars(self) -> Int {
  spec counts = @outcome() == :solved and @puzzle.par() is not none
  claim if counts { 1 <= result <= 3 } else { result == 0 }
  claim (result == 3) == (counts and @puzzle.par() is some(par) and @shots.size <= par)
  claim (result == 2) == (counts and @puzzle.par() is some(par) and @shots.size == par + 1)
  claim (result == 1) == (counts and @puzzle.par() is some(par) and @shots.size == par + 2)

  if @outcome() != :solved { return 0 }
  par = @puzzle.par() else return 0
  3 - max(@shots.size - par, 0)
}
