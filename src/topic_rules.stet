// How a saved topic may change, from `before` to `after`, in a change that's made by `user`.
// `State.rules` holds every change to each of these.
import ./state { State }
import ./topic { Topic }

pub fn keeps_the_record(before: Topic, after: Topic) -> Bool {
  size = before.entries.size
  after.entries.size >= size and after.entries[..size] == before.entries[..]
}

// `known` is how many entries the topic had before.
pub fn adds_only_own_entries(known: Size, after: Topic, user: Str) -> Bool {
  known > after.entries.size or after.entries[known..].all(entry => entry.author == user)
}

pub fn closes_by_owner(before: Topic, after: Topic, user: Str) -> Bool {
  before.is_closed or not after.is_closed or before.owner == user
}

// Taking someone off a topic would be a way to answer for them.
pub fn silences_nobody(db: State, before: Topic, after: Topic, user: Str) -> Bool {
  before.concerned.all(person => {
    is_removable = not before.has_recap() or not db.is_on_team(person)
    after.concerns(person) or person == user or (before.owner == user and is_removable)
  })
}

// This looks at the topic afterward, so it also covers a turn that begins in the same change.
pub fn skips_no_turn(before: Topic, after: Topic, user: Text) -> Bool {
  has_stepped_off = before.concerns(user) and not after.concerns(user)
  not (has_stepped_off and after.has_unanswered(user))
}

pub fn changes_hands_fairly(db: State, before: Topic, after: Topic, user: Str) -> Bool {
  after.owner == before.owner or before.owner == user or not db.is_on_team(before.owner)
}

pub fn stays_private(before: Topic, after: Topic, user: Str) -> Bool {
  adds_nobody = after.concerned.all(person => before.concerns(person))
  not before.is_private or (after.is_private and (adds_nobody or before.owner == user))
}

// A tick lets someone read a private topic, so it would be another way to let an outsider in.
pub fn ticks_no_outsider(known: Size, after: Topic) -> Bool {
  if not after.is_private or known > after.entries.size { return true }
  after.entries[known..].all(entry => {
    :recap(recap) = entry.event else return true
    recap.ticked.all(person => after.concerns(person))
  })
}
