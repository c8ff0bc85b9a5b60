// Changing who a topic concerns, and who owns it. Each change shows in the topic's history.
import calls
import server/backend { Tx, User }
import ./access
import ./history
import ./state { State }
import ./team

export mutation add(user: User, edit db: State, edit tx: Tx, id: Text, colleagues: List<Text>) {
  var topic = access.topic_to(db, user, id, :manage)
  newcomers = team.chosen(db, colleagues).filter(person => not topic.concerns(person))
  if newcomers.is_empty() {
    fail calls.invalid("Choose someone who isn't on this topic yet.", field: "colleagues")
  }

  history.record(edit db, edit tx, id, edit topic, :added(newcomers))
}

export mutation remove(user: User, edit db: State, edit tx: Tx, id: Text, person: Text) {
  var topic = access.topic_to(db, user, id, :manage)
  if access.removal_refusal(db, topic, person) is some(reason) { fail calls.forbidden(reason) }
  history.record(edit db, edit tx, id, edit topic, :removed(person))
}

export mutation join(user: User, edit db: State, edit tx: Tx, id: Text) {
  var topic = access.topic_to(db, user, id, :join)
  history.record(edit db, edit tx, id, edit topic, :added([user.id]))
}

export mutation step_off(user: User, edit db: State, edit tx: Tx, id: Text) {
  var topic = access.topic_to(db, user, id, :step_off)
  history.record(edit db, edit tx, id, edit topic, :removed(user.id))
}

export mutation hand_over(user: User, edit db: State, edit tx: Tx, id: Text, person: Text) {
  var topic = access.topic_to(db, user, id, :manage)
  if not access.may_be_handed(db, topic, person) {
    fail calls.invalid("A topic can only be handed to another colleague that it concerns.")
  }

  history.record(edit db, edit tx, id, edit topic, :handed_to(person))
}

// For a topic whose owner has left. The only reason to take over a closed one is to reopen it.
export mutation take_over(user: User, edit db: State, edit tx: Tx, id: Text) {
  var topic = access.topic_to(db, user, id, :take_over)
  history.record(edit db, edit tx, id, edit topic, :handed_to(user.id))
  if topic.is_closed { history.record(edit db, edit tx, id, edit topic, :reopened) }
}
