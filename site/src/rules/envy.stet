// How envy spreads. A puck has no color of its own: its color is read from the list of changes, so
// the board, the diagram and the judge can't disagree about what happened.
import ./people { Person }

// A stubborn neighbor remembers who tempted them, since it takes someone else to finish the job.
pub type Mood = content | tempted(by: Person) | green

// Two pucks touching.
pub data Bump { time: Int, first: Person, second: Person }

// `who` took on a new mood when `by` touched them.
pub data Change { time: Int, who: Person, by: Person, mood: Mood }

// Someone's mood once these changes have happened. Only Gus starts out green.
pub fn mood_after(changes: [Change], person: Person) -> Mood {
  claim result == latest_mood(changes, person)

  claim if changes.all(change => change.who != person) {
    result == (if person == :gus { Mood.green } else { Mood.content })
  }

  claim every i, change in changes {
    if change.who == person and changes[i + 1..].all(later => later.who != person) {
      result == change.mood
    }
  }

  match changes.last_where(change => change.who == person) {
    some(change) => change.mood
    none => if person == :gus { :green } else { :content }
  }
}

// What a touch from `other` leaves `person` feeling.
fn reaction(person: Person, mood: Mood, other: Person, other_mood: Mood) -> Mood {
  if other.temper == :contented { return :content }
  if other_mood != :green { return mood }
  match (person.temper, mood) {
    (:contented, _) => mood
    (:stubborn, :content) => :tempted(other)
    (:stubborn, :tempted(earlier)) if earlier == other => mood
    else => :green
  }
}

// The change that a bump makes to one of its two pucks, if any.
fn change_to(who: Person, by: Person, time: Int, earlier: [Change]) -> Change? {
  before = mood_after(earlier, who)
  mood = reaction(who, before, by, mood_after(earlier, by))
  if mood == before { none } else { Change { time, who, by, mood } }
}

// Every bump so far, and the changes that they made.
pub type History { pub readonly bumps: List<Bump>, pub readonly changes: List<Change> }
  // The changes are all those that are due from the bumps, and no others.
  claim @changes == changes_due(@bumps)
  // Bumps and changes are both in time order.
  claim every i in 1..@bumps.size { @bumps[i - 1].time <= @bumps[i].time }
  claim every i in 1..@changes.size { @changes[i - 1].time <= @changes[i].time }
  // Nobody changes except at a collision, and then because of whoever they collided with.
  claim every change in @changes {
    any bump in @bumps { happened_at(change, bump) }
  }
  claim every i in 0..@changes.size { has_good_cause(@changes[i], @changes[..i]) }
  // Grandma never changes.
  claim every change in @changes { change.who != :grandma }
  // Neither Hank nor Iris turns without bumps from two different pucks, each green at the time.
  claim every i, change in @changes {
    if change.who is :hank | :iris and change.mood == :green {
      any j in 0..i { is_other_contact(@changes[j], @changes[..j], change) }
    }
  }

spec fn happened_at(change: Change, bump: Bump) -> Bool {
  change.time == bump.time and is_between(bump, change.who, change.by)
}

spec fn is_other_contact(contact: Change, earlier: [Change], turning: Change) -> Bool {
  contact.who == turning.who
    and contact.by != turning.by
    and mood_after(earlier, contact.by) == :green
}

spec fn is_between(bump: Bump, one: Person, other: Person) -> Bool {
  (bump.first == one and bump.second == other) or (bump.first == other and bump.second == one)
}

// A change really changes something. Only Grandma cures, only a green puck passes envy on, and a
// stubborn neighbor turns only after a different puck has tempted them.
spec fn has_good_cause(change: Change, earlier: [Change]) -> Bool {
  before = mood_after(earlier, change.who)
  is_from_green = mood_after(earlier, change.by) == :green
  is_stubborn = change.who.temper == :stubborn
  change.mood != before and match change.mood {
    :content => change.by == :grandma
    :tempted(by) => is_from_green and by == change.by and is_stubborn and before == :content
    :green => is_from_green and (not is_stubborn or (before is :tempted(by) and by != change.by))
  }
}

spec fn latest_mood(changes: [Change], person: Person) -> Mood {
  last = changes.last() else return if person == :gus { :green } else { :content }
  if last.who == person { last.mood } else { latest_mood(changes[..changes.size - 1], person) }
}

// The changes that the brief asks for. Both pucks of a bump react to how things stood before it.
spec fn changes_due(bumps: [Bump]) -> [Change] {
  bump = bumps.last() else return []
  earlier = changes_due(bumps[..bumps.size - 1])
  earlier
    + change_due(earlier, bump.time, bump.first, bump.second)
    + change_due(earlier, bump.time, bump.second, bump.first)
}

spec fn change_due(earlier: [Change], time: Int, who: Person, by: Person) -> [Change] {
  mood = mood_due(earlier, who, by)
  if mood == latest_mood(earlier, who) { [] } else { [Change { time, who, by, mood }] }
}

// The mood that the brief asks for, when `other` bumps `person`.
spec fn mood_due(earlier: [Change], person: Person, other: Person) -> Mood {
  before = latest_mood(earlier, person)
  if person == :grandma or other == :grandma { return :content }
  if before == :green or latest_mood(earlier, other) != :green { return before }
  if person.temper != :stubborn { return :green }
  if before == :content or before == :tempted(other) { :tempted(other) } else { :green }
}

pub fn History.new() -> History {
  claim result.bumps.is_empty() and result.changes.is_empty()

  History { bumps: [], changes: [] }
}

pub fn History.record(edit self, bump: Bump) {
  proved require every earlier in @bumps { earlier.time <= bump.time }
  claim @bumps == old @bumps + [bump]
  claim @changes.starts_with(old @changes) and @changes.size <= old @changes.size + 1
  claim mood_after(@changes, bump.first) == mood_due(old @changes, bump.first, bump.second)
  claim mood_after(@changes, bump.second) == mood_due(old @changes, bump.second, bump.first)
  claim every bystander: Person {
    bystander == bump.first
      or bystander == bump.second
      or mood_after(@changes, bystander) == mood_after(old @changes, bystander)
  }

  // Envy and cures each flow one way, so a bump changes at most one of its pucks.
  change = change_to(bump.first, bump.second, bump.time, @changes)
    else change_to(bump.second, bump.first, bump.time, @changes)
  @bumps.push(bump)
  if change is some(made) { @changes.push(made) }
}

pub fn History.record_all(edit self, bumps: [Bump]) {
  proved require every i in 1..bumps.size { bumps[i - 1].time <= bumps[i].time }
  proved require every earlier in @bumps {
    every bump in bumps { earlier.time <= bump.time }
  }

  claim @bumps == old @bumps + bumps
  claim @changes.starts_with(old @changes)

  for bump in bumps { @record(bump) }
}
