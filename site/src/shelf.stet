// The player's own puzzles. Each is saved by itself, so a damaged one costs no other.
import browser
import storage

import ./rules/aim { Aim }
import ./rules/draft { Draft }

live drafts = storage.records<Draft>("green-with-envy-puzzles")
pub live all = @drafts.all
pub live damaged = @drafts.unreadable

// The page knows what's saved only once the first read is over, and unless the latest was refused.
pub type Status = loading | refused | read

pub live status: Status = if @drafts.is_unavailable {
  :refused
} else if @drafts.is_loading {
  :loading
} else {
  :read
}

// This is a function, so that claims can say that it was called.
fn is_read() -> Bool { @status == :read }

// The records have no call for this, but they're read whenever storage may have changed.
pub action read_again() {
  skip if running

  _ = await window.dispatch_event(Event("storage"))
}

// Ids sort by when they were made.
pub fn new_id() -> Text { "{Clock.now().ms()}-{Random.below(1_000_000)}" }

// Until its first edit, a puzzle isn't saved, and has Gus alone on the street.
pub fn draft_of(id: Str) -> Draft { @all.get(id) else Draft() }

pub fn change<E>(id: Str, make_change: fn(edit Draft) fails E) {
  claim before save(_, _) { is_read returned true }

  if not is_read() { return }
  var changed = draft_of(id)
  make_change(edit changed)
  if changed != draft_of(id) { save(id, changed) }
}

pub fn record_win(id: Str, aims: [Aim]) { change(id, draft => draft.record_win(aims)) }

pub fn delete(id: Str) {
  claim before save(_, _) { is_read returned true }

  if is_read() { save(id, none) }
}

// Every write goes through here, so that claims can say when there may be one.
fn save(id: Str, take draft: Draft?) {
  if draft is some(kept) { @drafts.set(id, kept) } else { @drafts.remove(id) }
}
