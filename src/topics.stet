// Starting a topic, and saying what it's about.
import calls { Edit }
import server/backend { Tx, User }
import server/private_rows { Private }
import ./access
import ./history
import ./state { State }
import ./team
import ./topic { Topic }
import ./words { Background, Subject, Title }

// Returns the new topic's id.
export mutation start(
  user: User,
  edit db: State,
  edit tx: Tx,
  title: Title,
  background: Background,
  colleagues: List<Text>,
  is_private: Bool,
) -> Text {
  concerned = team.chosen(db, [user.id] + colleagues)
  id = tx.new_id()
  if db.topics.has(id) { panic("a new id is never in use") }
  var topic = Topic { owner: user.id, concerned, is_private }
  history.record(edit db, edit tx, id, edit topic, :started)
  db.subjects.insert(id, Private(id, Subject { title, background }))
  id
}

// A `Subject` as the page sees and edits it. They're two types so that a field that's added to the
// saved one isn't sent to readers, or set by them, until it's added here too.
pub data Details { title: Title, background: Background }

pub fn Details.new(subject: Subject) -> Details {
  Details { title: subject.title, background: subject.background }
}

export mutation reword(
  user: User,
  edit db: State,
  edit tx: Tx,
  id: Text,
  change: Edit<Details>,
) -> Details {
  var topic = access.topic_to(db, user, id, :manage)
  saved = Details(access.reading(db, user, id).subject(db))
  edited = change.over(saved)
  if edited != saved {
    earlier = db.subjects.get(id) else panic("a topic is saved with its subject")
    db.replaced.insert((id, topic.entries.size), earlier)
    db.subjects.put(id, Private(id, Subject { title: edited.title, background: edited.background }))
    history.record(edit db, edit tx, id, edit topic, :reworded)
  }

  edited
}
