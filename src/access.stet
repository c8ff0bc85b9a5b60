// Who may see and do what. Queries and mutations get their topics from these functions, and don't
// test the user themselves.
import server/private_rows { Private }
import ./state { State }
import ./topic { Topic }
import ./words { Subject }

// A topic, and someone who may read it. Only this module can make one.
pub check Reading { pub readonly id: Text, pub readonly topic: Topic, pub readonly reader: Text }

fn may_read(topic: Topic, person: Str) -> Bool { not topic.is_private or topic.concerns(person) }

pub fn find(db: State, person: Str, id: Str) -> Reading? {
  claim (result is not none) == (db.topics.row(id) is some(saved) and may_read(saved, person))
  claim if result is some(reading) { reading.id == id and reading.reader == person }

  topic = try db.topics.get(id)
  if may_read(topic, person) { Reading { id, topic, reader: person } } else { none }
}

// This is the only way into a private row. It gives none for a row of any other topic.
pub fn read_words<T>(reading: Reading, stored: Private<T>) -> read T? {
  from stored

  claim if result is not none { stored.owner == reading.id }

  stored.read(private_rows.read_as(reading.id))
}

pub fn Reading.subject(self, db: State) -> Subject {
  stored = db.subjects.get(@id) else panic("a topic is saved with its subject")
  read_words(self, stored) else panic("a subject belongs to its topic")
}
