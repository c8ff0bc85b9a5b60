// An owner's reminder to those whom their topic is waiting for.
import calls
import time
import server/backend { Tx, User }
import ./access
import ./history
import ./leave_claims { counts_as_away }
import ./state { State }
import ./topic { Topic }
import ./turn_claims { is_owed_a_turn }

// Returns why a reminder can't be sent now, or none if it can.
pub fn refusal(db: State, topic: Topic, now: Moment) -> Str? {
  has_anyone = topic.concerned.any(person => {
    person != topic.owner
      and db.is_on_team(person)
      and topic.awaits(person)
      and not db.is_away(person, now)
  })

  if not has_anyone { return "Nobody is left to remind." }
  is_too_soon = topic.entries.any(entry => entry.event is :reminded and now < entry.at + 24h)
  if is_too_soon { "They were reminded less than a day ago." } else { none }
}

export mutation send(user: User, edit db: State, edit tx: Tx, id: Text) {
  // Otherwise the history would tell of a reminder that nobody could get.
  claim if succeeds and (old db).topics.row(id) is some(was) {
    any person in was.concerned {
      person != user.id
        and (old db).is_on_team(person)
        and is_owed_a_turn(was, person)
        and not counts_as_away(old db, person, time.date((old tx).now))
    }
  }

  var topic = access.topic_to(db, user, id, :manage)
  if refusal(db, topic, tx.now) is some(reason) { fail calls.invalid(reason) }
  history.record(edit db, edit tx, id, edit topic, :reminded)
}
