// The two ways to take a turn. Neither names a person, so the caller can only speak for themselves.
import calls { Seen }
import server/backend { Tx, User }
import ./access
import ./history
import ./state { State }
import ./topic { Topic }
import ./words { Words }

// What someone is responding to: a topic, and the position of the latest recap that they missed.
pub data Prompt { id: Text, latest_missed: Int? }

pub fn Prompt.new(id: Str, topic: Topic, person: Text) -> Prompt {
  Prompt { id, latest_missed: topic.latest_missed(person).map(position => Int(position)) }
}

export mutation reply(user: User, edit db: State, edit tx: Tx, seen: Seen<Prompt>, words: Words) {
  var topic = topic_as_seen(db, user, seen)
  history.post(edit db, edit tx, seen.value.id, edit topic, :reply, words)
}

export mutation add_nothing(user: User, edit db: State, edit tx: Tx, seen: Seen<Prompt>) {
  var topic = topic_as_seen(db, user, seen)
  if not topic.awaits(user.id) { fail calls.invalid("This topic isn't waiting for you.") }
  history.record(edit db, edit tx, seen.value.id, edit topic, :nothing_to_add)
}

// A response covers every recap before it, so it mustn't slip in behind one that wasn't shown.
fn topic_as_seen(db: State, user: User, seen: Seen<Prompt>) -> Topic {
  topic = access.topic_to(db, user, seen.value.id, :post)
  seen.check_unchanged(
    Prompt(seen.value.id, topic, user.id),
    message: "There's a new recap that you missed. Read it, and then respond again.",
  )
  topic
}
