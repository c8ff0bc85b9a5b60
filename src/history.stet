// Adding to a saved topic's history, which is how every topic changes.
import server/backend { Tx }
import server/private_rows { Private }
import ./notices
import ./state { State }
import ./topic { Entry, Event, Topic }

// Saves `topic` with one more entry, in the name of whoever is making this change.
pub fn record(edit db: State, edit tx: Tx, id: Str, edit topic: Topic, take event: Event) {
  was_waiting = not topic.has_heard_everyone()
  topic.record(Entry { author: tx.user_id, at: tx.now, event })
  db.topics.put(id, topic)
  notices.queue(edit db, edit tx, id, topic, was_waiting)
}

// The same for an entry that has words.
pub fn post(
  edit db: State,
  edit tx: Tx,
  id: Str,
  edit topic: Topic,
  take event: Event,
  words: Str,
) {
  db.posts.insert((id, topic.entries.size), Private(id, Text(words.trim())))
  record(edit db, edit tx, id, edit topic, event)
}

// For after an entry that may have given someone a turn, which a closed topic wouldn't wait for.
// Its callers' proofs are quicker with it `inline`.
pub inline fn reopen_if_waiting(edit db: State, edit tx: Tx, id: Str, edit topic: Topic) {
  if topic.is_closed and not topic.has_heard_everyone() {
    record(edit db, edit tx, id, edit topic, :reopened)
  }
}
