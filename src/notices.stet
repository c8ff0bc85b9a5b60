// Who is told by email when a topic changes. notice_mail.stet writes and sends each one.
import json { Json }
import server/backend { Tx }
import server/jobs
import ./state { State }
import ./topic { Event, Topic }

pub type Reason =
  | listed
  | taken_off
  | your_turn
  | reminder
  | ticked
  | handed_over
  | all_heard
  | decided
  | reopened
  | going_ahead

pub data Notice { topic: Text, person: Text, reason: Reason }

pub Notice is Json { is_saved = true }

pub data Notices {}

pub Notices is jobs.Queue {
  name = "notices"
  Value = Notice
}

// Queues the notices about a topic's newest entry, for everyone but its author. `was_waiting` is
// whether the topic awaited anyone before that.
pub fn queue(edit db: State, edit tx: Tx, id: Str, topic: Topic, was_waiting: Bool) {
  newest = topic.entries.last() else return
  var due = told_of(topic, newest.event)
  if was_waiting and topic.has_heard_everyone() { due.push((topic.owner, :all_heard)) }
  for (person, reason) in due {
    if person != newest.author { add(edit db, edit tx, Notice { topic: id, person, reason }) }
  }
}

// If they're away, it's held for their catch-up, unless it's a reminder, which skips them.
pub fn add(edit db: State, edit tx: Tx, notice: Notice) {
  if not db.is_away(notice.person, tx.now) {
    Notices {}.add(edit tx, notice.topic, notice)
  } else if db.takes_mail(notice.person) and notice.reason is not :reminder {
    hold(edit db, notice.person, notice.topic, notice.reason)
  }
}

// Each reason is kept once, in the order in which they last came up.
pub fn hold(edit db: State, person: Text, topic: Text, reason: Reason) {
  var reasons = db.held_notices.get((person, topic)) else []
  reasons.retain(earlier => earlier != reason)
  reasons.push(reason)
  db.held_notices.put((person, topic), reasons)
}

fn told_of(topic: Topic, event: Event) -> List<(Text, Reason)> {
  match event {
    :started => tell(topic.concerned, :listed)
    :recap(recap) => {
      absent = topic.concerned.filter(person => not recap.ticked.has(person))

      // Those who were ticked are told too, or they'd never notice a mistake.
      tell(absent, :your_turn) + tell(recap.ticked, :ticked)
    }
    :added(people) => welcome(topic, people)
    :returned(person) => welcome(topic, [person])
    :removed(person) => tell([person], :taken_off)
    :handed_to(person) => tell([person], :handed_over)
    :reminded => tell(topic.awaited(), :reminder)
    :closed => tell(topic.concerned, :decided)
    :provisional => tell(topic.concerned, :going_ahead)
    :reopened => tell(topic.concerned, :reopened)
    :reworded | :reply | :nothing_to_add | :correction(_) => []
  }
}

fn welcome(topic: Topic, people: [Text]) -> List<(Text, Reason)> {
  people.map(person => (person, if topic.awaits(person) { :your_turn } else { :listed }))
}

fn tell(people: [Text], reason: Reason) -> List<(Text, Reason)> {
  people.map(person => (person, reason))
}
