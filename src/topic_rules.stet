// How a saved topic may change, from `before` to `after`, in a change that's made by `user`.
// `State.rules` holds every change to each of these.
import ./state { State }
import ./topic { Entry, Topic }

pub fn keeps_the_record(before: Topic, after: Topic) -> Bool {
  size = before.entries.size
  after.entries.size >= size and after.entries[..size] == before.entries[..]
}

// `known` is how many entries the topic had before.
pub fn adds_only_own_entries(known: Size, after: Topic, user: Str) -> Bool {
  known > after.entries.size or after.entries[known..].all(entry => entry.author == user)
}

pub fn adds_rewording(known: Size, after: Topic) -> Bool {
  known <= after.entries.size and after.entries[known..].any(entry => entry.event is :reworded)
}

// Whether the wording that the topic had is saved with a new entry, where its history will show it.
pub fn keeps_replaced_wording(db_before: State, db_after: State, id: Text) -> Bool {
  topic = db_after.topics.get(id) else return false
  known = db_before.entry_count(id)
  topic.positions().any(position => {
    position >= known
      and topic.entries[position].event is :reworded
      and db_after.replaced.get((id, position)) == db_before.subjects.get(id)
  })
}

pub fn closes_by_owner(before: Topic, after: Topic, user: Str) -> Bool {
  before.is_closed or not after.is_closed or before.owner == user
}

// A provisional decision has to be a change's only entry, so `before` is the topic that it was
// posted on.
pub fn goes_ahead_fairly(db: State, before: Topic?, after: Topic, user: Str, now: Moment) -> Bool {
  known = before?.entries.size else 0
  if known > after.entries.size
      or not after.entries[known..].any(entry => entry.event is :provisional) {
    return true
  }

  was = before else return false
  after.entries.size == known + 1
    and was.owner == user
    and was.concerned.all(person => not was.awaits(person) or db.is_away(person, now))
}

// Taking someone off a topic would be a way to answer for them.
pub fn silences_nobody(db: State, before: Topic, after: Topic, user: Str) -> Bool {
  before.concerned.all(person => {
    is_removable = not before.has_recap() or not db.is_on_team(person)
    after.concerns(person) or person == user or (before.owner == user and is_removable)
  })
}

pub fn comes_back(db_before: State, db_after: State, person: Str) -> Bool {
  db_before.colleagues.get(person)?.has_left == true and db_after.is_on_team(person)
}

// This looks at the topic afterward, so it also covers a turn that begins in the same change.
pub fn skips_no_turn(before: Topic, after: Topic, user: Text) -> Bool {
  has_stepped_off = before.concerns(user) and not after.concerns(user)
  not (has_stepped_off and after.has_unanswered(user))
}

pub fn changes_hands_fairly(db: State, before: Topic, after: Topic, user: Str) -> Bool {
  takes_over =
    after.owner == user and before.concerns(after.owner) and not db.is_on_team(before.owner)
  after.owner == before.owner or before.owner == user or takes_over
}

pub fn stays_private(
  db_before: State,
  db_after: State,
  before: Topic,
  after: Topic,
  user: Str,
) -> Bool {
  adds_nobody_new = after.concerned.all(person => {
    before.concerns(person)
      or (before.keeps_a_seat_for(person) and comes_back(db_before, db_after, person))
  })

  not before.is_private or (after.is_private and (adds_nobody_new or before.owner == user))
}

// A tick lets someone read a private topic, so it would be another way to let an outsider in.
pub fn ticks_no_outsider(known: Size, after: Topic) -> Bool {
  if not after.is_private or known > after.entries.size { return true }
  after.entries[known..].all(entry => {
    :recap(recap) = entry.event else return true
    recap.ticked.all(person => after.concerns(person))
  })
}

// Whether the owner, the people and the closed state are just what the new entries say they are.
// This doesn't call `Topic.record`, so that it would catch a slip there.
pub fn agrees_with_history(before: Topic, after: Topic) -> Bool {
  if before.entries.size > after.entries.size { return false }
  news = after.entries[before.entries.size..]
  after.owner == owner_after(before, news)
    and after.is_closed == is_closed_after(before, news)
    and are_seated_as_told(before.concerned, before, after, news)
    and are_seated_as_told(after.concerned, before, after, news)
    and news.all(entry => match entry.event {
      :added(people) => are_seated_as_told(people, before, after, news)
      :returned(person) => after.concerns(person) == is_concerned_after(before, news, person)
      else => true
    })
}

fn owner_after(before: Topic, news: [Entry]) -> Text {
  latest = news.last_where(entry => entry.event is :handed_to(_))
  if latest is some(entry) and entry.event is :handed_to(person) { person } else { before.owner }
}

fn is_closed_after(before: Topic, news: [Entry]) -> Bool {
  latest = news.last_where(entry => entry.event is :closed | :reopened) else return before.is_closed
  latest.event is :closed
}

fn are_seated_as_told(people: [Text], before: Topic, after: Topic, news: [Entry]) -> Bool {
  people.all(person => after.concerns(person) == is_concerned_after(before, news, person))
}

fn is_concerned_after(before: Topic, news: [Entry], person: Text) -> Bool {
  latest = news.last_where(entry => moves(entry, person)) else return before.concerns(person)
  latest.event is :added(_) | :returned(_)
}

fn moves(entry: Entry, person: Text) -> Bool {
  match entry.event {
    :added(people) => people.has(person)
    :removed(other) | :returned(other) => other == person
    else => false
  }
}
