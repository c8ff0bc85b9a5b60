// Starting a topic.
import server/backend { Tx, User }
import server/private_rows { Private }
import ./state { State }
import ./team
import ./topic { Entry, Topic }
import ./words { Background, Subject, Title }

// Returns the new topic's id.
export mutation start(
  user: User,
  edit db: State,
  edit tx: Tx,
  title: Title,
  background: Background,
  colleagues: List<Text>,
  is_private: Bool,
) -> Text {
  concerned = team.chosen(db, [user.id] + colleagues)
  id = tx.new_id()
  entries: List<Entry> = [Entry { author: user.id, at: tx.now, event: :started }]
  db.topics.insert(id, Topic { owner: user.id, concerned, is_private, entries })
  db.subjects.insert(id, Private(id, Subject { title, background }))
  id
}
