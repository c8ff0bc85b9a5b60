// All that a topic's screen shows.
import time
import server/backend { Now, User }
import ./access { Action, Reading }
import ./closing { Revision }
import ./excerpt { TickedRecap }
import ./provisional
import ./reminders
import ./responses { Prompt }
import ./state { State }
import ./team { Teammate }
import ./timeline { Post }
import ./topic { Topic }
import ./topics { Details }

// Where someone stands with the recaps so far.
pub type Turn = no_recap_yet | was_there | awaited | replied | nothing_to_add

// Someone whom the topic concerns.
pub data Seat { person: Teammate, turn: Turn, away_until: time.Date? }

pub data Thread {
  id: Text,
  revision: Revision,
  details: Details,
  owner: Teammate,
  is_private: Bool,
  is_closed: Bool,
  seats: List<Seat>,
  posts: List<Post>,
  going_ahead: Size?,  // The position of the provisional decision that stands.

  // These are about the reader.
  reader: Text,
  is_my_turn: Bool,
  unanswered: List<Int>,
  prompt: Prompt,
  allowed: List<Action>,
  may_remind: Bool,
  may_go_ahead: Bool,
  removable: List<Text>,
  possible_owners: List<Text>,
}

pub type Shown = whole(Thread) | excerpt(List<TickedRecap>)

export query get(user: User, db: State, now: Now, id: Text) -> Shown {
  claim succeeds == (db.topics.row(id) is some(topic) and not access.is_outsider(topic, user.id))
  claim if succeeds { (result is :whole(_)) == access.is_readable(db, user.id, id) }

  reading = access.find(db, user.id, id)
    else return :excerpt(access.ticks(db, user, id).map(tick => TickedRecap(db, tick)))

  :whole(around_words(db, reading, now, Details(reading.subject(db)), timeline.posts(db, reading)))
}

// Fills in the rest of a thread, none of which depends on what people wrote. It's given the words,
// and reads none itself, so the proofs in privacy_claims.stet needn't follow them through all this.
fn around_words(
  db: State,
  reading: Reading,
  now: Moment,
  take details: Details,
  take posts: List<Post>,
) -> Thread {
  (id, topic, reader) = (reading.id, reading.topic, reading.reader)
  allowed = Action.all.filter(action => access.refusal(db, topic, reader, action) is none)
  managed: List<Text> = if allowed.has(:manage) { topic.concerned } else { [] }
  Thread {
    id,
    revision: Revision(id, topic),
    details,
    owner: team.teammate(db, topic.owner),
    is_private: topic.is_private,
    is_closed: topic.is_closed,
    seats: seats(db, topic, now),
    posts,
    going_ahead: topic.going_ahead(),
    reader,
    is_my_turn: topic.awaits(reader),
    unanswered: topic.unanswered_by(reader),
    prompt: Prompt(id, topic, reader),
    allowed,
    may_remind: allowed.has(:manage) and reminders.refusal(db, topic, now) is none,
    may_go_ahead: allowed.has(:manage) and provisional.refusal(db, topic, now) is none,
    removable: managed.filter(person => access.removal_refusal(db, topic, person) is none),
    possible_owners: managed.filter(person => access.may_be_handed(db, topic, person)),
  }
}

pub fn seats(db: State, topic: Topic, now: Moment) -> List<Seat> {
  team.teammates(db, topic.concerned).map(person => Seat {
    person,
    turn: turn_of(topic, person.id),
    away_until: db.away_until(person.id, now),
  })
}

fn turn_of(topic: Topic, person: Text) -> Turn {
  if not topic.has_recap() { return :no_recap_yet }
  if topic.awaits(person) { return :awaited }
  missed = topic.latest_missed(person) else return :was_there
  has_replied =
    topic.entries[missed..].any(entry => entry.author == person and entry.event is :reply)
  if has_replied { :replied } else { :nothing_to_add }
}
