// Closing a topic with a decision, and opening it again.
import calls { Seen }
import server/backend { Tx, User }
import ./access
import ./history
import ./state { State }
import ./team
import ./topic { Topic }
import ./turn_claims { is_owed_a_turn }
import ./words { Words }

// A topic as it stood at some point. Every change adds an entry, so their count never repeats.
pub data Revision { id: Text, entry_count: Int }

pub fn Revision.new(id: Str, topic: Topic) -> Revision {
  Revision { id, entry_count: topic.entries.size }
}

spec fn may_close(topic: Topic, person: Text, shown: Revision) -> Bool {
  topic.owner == person
    and topic.concerned.has(person)
    and not topic.is_closed
    and shown.entry_count == topic.entries.size
    and every listed in topic.concerned { not is_owed_a_turn(topic, listed) }
}

export mutation close(
  user: User,
  edit db: State,
  edit tx: Tx,
  seen: Seen<Revision>,
  decision: Words,
) {
  // `State.invariants` sees to it that every saved topic concerns its owner.
  claim if (old db).topics.row(seen.value.id) is some(was) and was.concerns(was.owner) {
    succeeds == may_close(was, user.id, seen.value)
  }

  claim if succeeds { db.topics.row(seen.value.id)?.is_closed == true }

  id = seen.value.id
  var topic = access.topic_to(db, user, id, :manage)
  check_everyone_heard(db, topic)

  // A turn is worth little if the decision was made without reading it.
  seen.check_unchanged(
    Revision(id, topic),
    message: "Something new has been posted. Read it before you close the topic.",
  )
  history.post(edit db, edit tx, id, edit topic, :closed, decision)
}

fn check_everyone_heard(db: State, topic: Topic) {
  // The rules would all hold if no topic could ever close, so this says exactly when one may.
  claim succeeds == topic.has_heard_everyone()

  if topic.has_heard_everyone() { return }
  names = team.teammates(db, topic.awaited())
    .map(person => if person.id == topic.owner { "you" } else { person.name })
  fail calls.invalid("This can't close yet. It's still waiting for {names.join(", ")}.")
}

export mutation reopen(user: User, edit db: State, edit tx: Tx, seen: Seen<Revision>) {
  id = seen.value.id
  var topic = access.topic_to(db, user, id, :reopen)
  seen.check_unchanged(Revision(id, topic))
  history.record(edit db, edit tx, id, edit topic, :reopened)
}
