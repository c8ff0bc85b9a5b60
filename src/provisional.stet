// Going ahead for now: a decision that leaves the topic open for those who are away.
import calls { Seen }
import time
import server/backend { Tx, User }
import ./access
import ./closing { Revision }
import ./history
import ./leave_claims { counts_as_away }
import ./state { State }
import ./topic { Topic }
import ./turn_claims { is_owed_a_turn }
import ./words { Words }

// Returns why its owner can't post a provisional decision now, or none if they can.
pub fn refusal(db: State, topic: Topic, now: Moment) -> Str? {
  if topic.has_heard_everyone() {
    return "This topic isn't waiting for anyone, so you can close it."
  }

  if topic.awaits(topic.owner) { return "It's your own turn. Respond before you go ahead." }
  if topic.concerned.any(person => topic.awaits(person) and not db.is_away(person, now)) {
    return "This topic is still waiting for someone who isn't away."
  }

  none
}

spec fn may_go_ahead(
  db: State,
  topic: Topic,
  person: Text,
  shown: Revision,
  today: time.Date,
) -> Bool {
  topic.owner == person
    and not topic.is_closed
    and shown.entry_count == topic.entries.size
    and (any listed in topic.concerned { is_owed_a_turn(topic, listed) })
    and every listed in topic.concerned {
      if is_owed_a_turn(topic, listed) { listed != person and counts_as_away(db, listed, today) }
    }
}

export mutation post(
  user: User,
  edit db: State,
  edit tx: Tx,
  seen: Seen<Revision>,
  decision: Words,
) {
  // `State.invariants` sees to it that every saved topic concerns its owner.
  claim if (old db).topics.row(seen.value.id) is some(was) and was.concerns(was.owner) {
    succeeds == may_go_ahead(old db, was, user.id, seen.value, time.date((old tx).now))
  }

  // The topic stays open, and everyone's turn is as it was.
  claim if succeeds and (old db).topics.row(seen.value.id) is some(was) {
    db.topics.row(seen.value.id) is some(now)
      and not now.is_closed
      and now.concerned == was.concerned
      and every person: Text { is_owed_a_turn(now, person) == is_owed_a_turn(was, person) }
  }

  id = seen.value.id
  var topic = access.topic_to(db, user, id, :manage)
  if refusal(db, topic, tx.now) is some(reason) { fail calls.invalid(reason) }
  seen.check_unchanged(
    Revision(id, topic),
    message: "Something new has been posted. Read it before you go ahead.",
  )
  history.post(edit db, edit tx, id, edit topic, :provisional, decision)
}
