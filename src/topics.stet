// Starting a topic.
import calls
import server/backend { Tx, User }
import server/private_rows { Private }
import ./state { State }
import ./topic { Entry, Topic }
import ./words { Background, Subject, Title }

// Returns the new topic's id.
export mutation start(
  user: User,
  edit db: State,
  edit tx: Tx,
  title: Title,
  background: Background,
  colleagues: List<Text>,
  is_private: Bool,
) -> Text {
  var concerned: List<Text> = [user.id]
  for id in colleagues {
    if not db.is_on_team(id) {
      fail calls.invalid("Someone you chose isn't on the team any more.", field: "colleagues")
    }

    if not concerned.has(id) { concerned.push(id) }
  }

  id = tx.new_id()
  entries: List<Entry> = [Entry { author: user.id, at: tx.now, event: :started }]
  db.topics.insert(id, Topic { owner: user.id, concerned, is_private, entries })
  db.subjects.insert(id, Private(id, Subject { title, background }))
  id
}
