// Changing who a topic concerns, and who owns it. Each change shows in the topic's history.
import calls
import server/backend { Tx, User }
import ./access
import ./history
import ./history_rules
import ./state { State }
import ./team
import ./topic { Topic }
import ./turn_claims { is_owed_a_turn }

export mutation add(user: User, edit db: State, edit tx: Tx, id: Text, colleagues: List<Text>) {
  var topic = access.topic_to(db, user, id, :manage)
  newcomers = team.chosen(db, colleagues).filter(person => not topic.concerns(person))
  if newcomers.is_empty() {
    fail calls.invalid("Choose someone who isn't on this topic yet.", field: "colleagues")
  }

  history.record(edit db, edit tx, id, edit topic, :added(newcomers))
}

export mutation remove(user: User, edit db: State, edit tx: Tx, id: Text, person: Text) {
  var topic = access.topic_to(db, user, id, :manage)
  if access.removal_refusal(db, topic, person) is some(reason) { fail calls.forbidden(reason) }
  history.record(edit db, edit tx, id, edit topic, :removed(person))
}

export mutation join(user: User, edit db: State, edit tx: Tx, id: Text) {
  var topic = access.topic_to(db, user, id, :join)
  history.record(edit db, edit tx, id, edit topic, :added([user.id]))
}

export mutation step_off(user: User, edit db: State, edit tx: Tx, id: Text) {
  var topic = access.topic_to(db, user, id, :step_off)
  history.record(edit db, edit tx, id, edit topic, :removed(user.id))
}

export mutation hand_over(user: User, edit db: State, edit tx: Tx, id: Text, person: Text) {
  var topic = access.topic_to(db, user, id, :manage)
  if not access.may_be_handed(db, topic, person) {
    fail calls.invalid("A topic can only be handed to another colleague that it concerns.")
  }

  history.record(edit db, edit tx, id, edit topic, :handed_to(person))
}

// For a topic whose owner has left. The only reason to take over a closed one is to reopen it.
export mutation take_over(user: User, edit db: State, edit tx: Tx, id: Text) {
  var topic = access.topic_to(db, user, id, :take_over)
  history.record(edit db, edit tx, id, edit topic, :handed_to(user.id))
  if topic.is_closed { history.record(edit db, edit tx, id, edit topic, :reopened) }
}

// For someone whose account is enabled again. This covers topics that the caller may not read, so
// it returns nothing and refuses nothing.
pub fn put_back(edit db: State, edit tx: Tx, person: Text) {
  claim every id: Text {
    is_put_back((old db).topics.row(id), db.topics.row(id), person)
  }

  ids = db.topics.all().keys()
  for done, id in ids {
    invariant every i in 0..done {
      is_put_back((old db).topics.row(ids[i]), db.topics.row(ids[i]), person)
    }

    invariant every other: Text {
      ids[..done].has(other) or identical(db.topics.row(other), (old db).topics.row(other))
    }

    put_back_on(edit db, edit tx, id, person)
  }
}

fn put_back_on(edit db: State, edit tx: Tx, id: Text, person: Text) {
  claim db.topics.differs_only_at((old db).topics, id)
  claim is_put_back((old db).topics.row(id), db.topics.row(id), person)

  var topic = db.topics.get(id) else return
  if not topic.keeps_a_seat_for(person) { return }
  history.record(edit db, edit tx, id, edit topic, :returned(person))
  history.reopen_if_waiting(edit db, edit tx, id, edit topic)
}

// A topic that kept their seat has them back, and stays closed just if nobody on it is owed a turn.
// Any other is left alone.
spec fn is_put_back(before: Topic?, after: Topic?, person: Text) -> Bool {
  was = before else return after is none
  if not was.keeps_a_seat_for(person) { return identical(after, before) }
  after is some(now)
    and now.owner == was.owner
    and now.is_private == was.is_private
    and now.concerned[..] == was.concerned + [person]
    and history_rules.agrees_with_history(was, now)
    and is_owed_a_turn(now, person) == is_owed_a_turn(was, person)
    and now.is_closed
      == (was.is_closed and every listed in now.concerned { not is_owed_a_turn(now, listed) })
}
