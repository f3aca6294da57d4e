// The player's own puzzles. Each is saved by itself, so a damaged one costs no other.
import storage

import ./rules/aim { Aim }
import ./rules/draft { Draft }
import ./rules/layout { Refusal }

live drafts = storage.records<Draft>("green-with-envy-puzzles")
pub live all = @drafts.all
pub live damaged = @drafts.unreadable
pub live is_loading = @drafts.is_loading

// Ids sort by when they were made.
pub fn new_id() -> Text { "{Clock.now().ms()}-{Random.below(1_000_000)}" }

// Until its first edit, a puzzle isn't saved, and has Gus alone on the street.
pub fn draft_of(id: Str) -> Draft { @all.get(id) else Draft() }

pub fn change(id: Str, make_change: fn(edit Draft) fails Refusal) {
  var changed = draft_of(id)
  make_change(edit changed)
  if changed != draft_of(id) { @drafts.set(id, changed) }
}

pub fn record_win(id: Str, aims: [Aim]) { @drafts.change(id, draft => draft.record_win(aims)) }

pub fn delete(id: Str) { @drafts.remove(id) }
