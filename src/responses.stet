// The two ways to take a turn. Neither names a person, so the caller can only speak for themselves.
import calls { Seen }
import server/backend { Tx, User }
import ./access
import ./history
import ./state { State }
import ./topic { Topic }
import ./turn_claims { is_owed_a_turn, was_absent }
import ./words { Words }

// What someone is responding to: a topic, and the positions of its latest recap and of the latest
// that they missed.
pub data Prompt { id: Text, latest_recap: Int?, latest_missed: Int? }

pub fn Prompt.new(id: Str, topic: Topic, person: Text) -> Prompt {
  Prompt {
    id,
    latest_recap: topic.latest_recap().map(position => Int(position)),
    latest_missed: topic.latest_missed(person).map(position => Int(position)),
  }
}

// Any tick may be corrected later, so a response could come to count for any recap before it. So
// the prompt from an earlier screen only still fits if no recap has been posted since.
pub proof fn no_recap_leaves_a_prompt_as_it_was(id: Str, earlier: Topic, now: Topic, person: Text) {
  require earlier.entries.size <= now.entries.size
  require Prompt(id, earlier, person) == Prompt(id, now, person)
  claim every position in earlier.entries.size..now.entries.size {
    now.entries[position].event is not :recap(_)
  }
}

// The topic is open and concerns them. Their screen showed every recap, and which was the latest
// that they missed.
spec fn may_respond(topic: Topic, person: Text, shown: Prompt) -> Bool {
  topic.concerned.has(person)
    and not topic.is_closed
    and (if shown.latest_recap is some(latest) { is_recap(topic, latest) })
    and (every later in ((shown.latest_recap else -1) + 1)..topic.entries.size {
      not is_recap(topic, later)
    })
    and (if shown.latest_missed is some(latest) { was_absent(topic, person, latest) })
    and every later in ((shown.latest_missed else -1) + 1)..topic.entries.size {
      not was_absent(topic, person, later)
    }
}

spec fn is_recap(topic: Topic, position: Int) -> Bool {
  0 <= position < topic.entries.size and topic.entries[position].event is :recap(_)
}

export mutation reply(user: User, edit db: State, edit tx: Tx, seen: Seen<Prompt>, words: Words) {
  require tx.user_id == user.id
  claim if (old db).topics.row(seen.value.id) is some(was) and was.concerns(was.owner) {
    succeeds == may_respond(was, user.id, seen.value)
  }

  claim if succeeds {
    db.topics.row(seen.value.id) is some(now) and not is_owed_a_turn(now, user.id)
  }

  var topic = topic_as_seen(db, user, seen)
  history.post(edit db, edit tx, seen.value.id, edit topic, :reply, words)
}

export mutation add_nothing(user: User, edit db: State, edit tx: Tx, seen: Seen<Prompt>) {
  require tx.user_id == user.id
  claim if (old db).topics.row(seen.value.id) is some(was) and was.concerns(was.owner) {
    succeeds == (may_respond(was, user.id, seen.value) and is_owed_a_turn(was, user.id))
  }

  claim if succeeds {
    db.topics.row(seen.value.id) is some(now) and not is_owed_a_turn(now, user.id)
  }

  var topic = topic_as_seen(db, user, seen)
  if not topic.awaits(user.id) { fail calls.invalid("This topic isn't waiting for you.") }
  history.record(edit db, edit tx, seen.value.id, edit topic, :nothing_to_add)
}

// A response covers every recap before it, so it mustn't slip in behind one that wasn't shown.
fn topic_as_seen(db: State, user: User, seen: Seen<Prompt>) -> Topic {
  topic = access.topic_to(db, user, seen.value.id, :post)
  seen.check_unchanged(
    Prompt(seen.value.id, topic, user.id),
    message: "There's a new recap. Read it, and then respond again.",
  )
  topic
}
