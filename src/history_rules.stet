// What `State.rules` asks of a topic's history: it tells of each change, and of no other.
import ./state { State, all_edits, is_new_entry }
import ./topic { Entry, Topic }

pub fn tells_each_change(before: State, after: State) -> Bool {
  all_edits(before, after, agrees_with_history)
}

pub fn loses_no_wording(before: State, after: State) -> Bool {
  after.subjects.all_changes(before.subjects, (id, old_subject, _) => {
    old_subject is none or keeps_replaced_wording(before, after, id)
  })
}

pub fn makes_up_no_wording(before: State, after: State) -> Bool {
  after.replaced.all_changes(before.replaced, ((id, position), was, now) => {
    was is none and is_new_entry(before, after, id, position) and now == before.subjects.get(id)
  })
}

// Whether the topic has a new entry for a rewording, which is saved with the wording that it had.
fn keeps_replaced_wording(before: State, after: State, id: Text) -> Bool {
  topic = after.topics.get(id) else return false
  known = before.entry_count(id)
  topic.positions().any(position => {
    position >= known
      and topic.entries[position].event is :reworded
      and after.replaced.get((id, position)) == before.subjects.get(id)
  })
}

// Whether the owner, the people and the closed state are just what the new entries say they are.
// This doesn't call `Topic.record`, so that it would catch a slip there.
pub fn agrees_with_history(was: Topic, now: Topic) -> Bool {
  if was.entries.size > now.entries.size { return false }
  news = now.entries[was.entries.size..]
  now.owner == owner_after(was, news)
    and now.is_closed == is_closed_after(was, news)
    and are_seated_as_told(was.concerned, was, now, news)
    and are_seated_as_told(now.concerned, was, now, news)
    and news.all(entry => match entry.event {
      :added(people) => are_seated_as_told(people, was, now, news)
      :returned(person) => now.concerns(person) == is_concerned_after(was, news, person)
      else => true
    })
}

fn owner_after(was: Topic, news: [Entry]) -> Text {
  latest = news.last_where(entry => entry.event is :handed_to(_))
  if latest is some(entry) and entry.event is :handed_to(person) { person } else { was.owner }
}

fn is_closed_after(was: Topic, news: [Entry]) -> Bool {
  latest = news.last_where(entry => entry.event is :closed | :reopened) else return was.is_closed
  latest.event is :closed
}

fn are_seated_as_told(people: [Text], was: Topic, now: Topic, news: [Entry]) -> Bool {
  people.all(person => now.concerns(person) == is_concerned_after(was, news, person))
}

fn is_concerned_after(was: Topic, news: [Entry], person: Text) -> Bool {
  latest = news.last_where(entry => moves(entry, person)) else return was.concerns(person)
  latest.event is :added(_) | :returned(_)
}

fn moves(entry: Entry, person: Text) -> Bool {
  match entry.event {
    :added(people) => people.has(person)
    :removed(other) | :returned(other) => other == person
    else => false
  }
}
