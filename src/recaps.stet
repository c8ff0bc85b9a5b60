// Reporting a conversation, and correcting who was there.
import calls
import time
import server/backend { Tx, User }
import ../share/place { Place }
import ./access
import ./history
import ./state { State }
import ./topic { Recap, Topic }
import ./turn_claims { is_owed_a_turn, stands_as_present, was_absent }
import ./words { Words }

pub data Report { words: Words, day: time.Date, place: Place, ticked: List<Text> }

export mutation post(user: User, edit db: State, edit tx: Tx, id: Text, report: Report) {
  var topic = access.topic_to(db, user, id, :post)
  check_day(report.day, tx.now)
  ticked = checked_ticks(db, topic, report.ticked)
  recap = Recap { day: report.day, place: report.place, ticked, concerned: topic.concerned }
  history.post(edit db, edit tx, id, edit topic, :recap(recap), report.words)
}

fn check_day(day: time.Date, now: Moment) {
  // No office's clock is more than 14 hours ahead of UTC.
  if day > time.date(now + 14h) {
    fail calls.invalid("That day hasn't come yet.", field: "day")
  }

  if day < time.date(now - 24h * 366) {
    fail calls.invalid("That's over a year ago.", field: "day")
  }
}

// Returns each of those who were ticked, once.
fn checked_ticks(db: State, topic: Topic, given: [Text]) -> List<Text> {
  claim if succeeds {
    every person: Text { result.has(person) == given.has(person) }
  }

  claim if succeeds and topic.is_private {
    every person in result { topic.concerned.has(person) }
  }

  if given.is_empty() { fail calls.invalid("Tick who was there.", field: "ticked") }
  var ticked = List<Text>()
  for person in given {
    if not access.may_be_ticked(db, topic, person) {
      fail calls.invalid("Someone you ticked can't read this topic.", field: "ticked")
    }

    if not ticked.has(person) { ticked.push(person) }
  }

  ticked
}

// Says that the caller wasn't at the conversation in this position.
export mutation correct(user: User, edit db: State, edit tx: Tx, id: Text, position: Int) {
  require tx.user_id == user.id  // The server supplies both.

  // Being ticked is all that it takes, whatever else is true of the topic or the caller.
  claim succeeds
    == ((old db).topics.row(id) is some(was) and stands_as_present(was, user.id, position))

  // Only a fault in the store itself can make it panic.
  claim never panics except [
    store.panic_missing_row,
    store.panic_key_has_wrong_type,
    store.panic_too_many_rows,
    store.stop_on_bad_row,
    store.panic_no_open_store,
    snap.check_all_applied,
    snap.Leaf.check_counts,
    bytes.slipped,
  ]

  // They then count as absent, and a closed topic stays so just if nobody on it is owed a turn.
  claim if succeeds and (old db).topics.row(id) is some(was) {
    db.topics.row(id) is some(now)
      and was_absent(now, user.id, position)
      and now.concerned == was.concerned
      and now.is_closed
        == (was.is_closed and every person in now.concerned { not is_owed_a_turn(now, person) })
  }

  var topic = access.topic_to(db, user, id, :correct)
  if not topic.was_there(user.id, position) {
    fail calls.invalid("You aren't ticked as present at that conversation.")
  }

  history.record(edit db, edit tx, id, edit topic, :correction(position))

  // Otherwise, ticking everyone and closing at once would take their turn away for good.
  history.reopen_if_waiting(edit db, edit tx, id, edit topic)
}
