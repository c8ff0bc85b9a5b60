// A topic's entries as the page shows them, with names in place of ids.
import time
import ../share/place { Place }
import ./access { Reading }
import ./state { State }
import ./team { Teammate }
import ./topic { Entry, Recap, Topic }
import ./topics { Details }
import ./turn_claims { stands_as_present }

pub data Conversation {
  words: Text,
  day: time.Date,
  place: Place,
  present: List<Teammate>,
  absent: List<Teammate>,
  may_correct: Bool,
}

pub type Happening =
  | recap(Conversation)
  | reply(Text)
  | correction(day: time.Date, place: Place)
  | decision(Text)
  | provisional(Text)
  | rewording(replaced: Details?)
  | note(Text)  // These words follow the author's name.

pub data Post { key position: Int, author: Text, at: Moment, happening: Happening }

pub fn posts(db: State, reading: Reading) -> List<Post> {
  reading.topic.positions().map(position => {
    entry = reading.topic.entries[position]
    happening = describe(db, reading, position, entry)
    Post { position, author: db.name_of(entry.author), at: entry.at, happening }
  })
}

fn describe(db: State, reading: Reading, position: Int, entry: Entry) -> Happening {
  match entry.event {
    :recap(recap) => :recap(conversation(db, reading, position, recap))
    :reply => :reply(reading.words_at(db, position))
    :closed => :decision(reading.words_at(db, position))
    :provisional => :provisional(reading.words_at(db, position))
    :reworded => :rewording(reading.replaced_at(db, position).map(subject => Details(subject)))
    :correction(corrected) => {
      recap = reading.topic.recap_at(corrected) else panic("only a recap can be corrected")
      :correction(recap.day, recap.place)
    }
    :started => :note("started the topic")
    :nothing_to_add => :note("has nothing to add")
    :added(people) if people.has(entry.author) => :note("joined")
    :added(people) => :note("added {people.map(person => db.name_of(person)).join(", ")}")
    :removed(person) if person == entry.author => :note("stepped off")
    :removed(person) => :note("took {db.name_of(person)} off the topic")
    :returned(person) =>
      :note("enabled {db.name_of(person)}'s account, which put them back on the topic")
    :handed_to(person) if person == entry.author => :note("took over as owner")
    :handed_to(person) => :note("handed the topic to {db.name_of(person)}")
    :reminded => :note("sent a reminder")
    :reopened => :note("reopened the topic")
  }
}

fn conversation(db: State, reading: Reading, position: Int, recap: Recap) -> Conversation {
  claim result.may_correct == stands_as_present(reading.topic, reading.reader, position)

  topic = reading.topic
  (present, absent) = attendance(topic, position, recap)
  Conversation {
    words: reading.words_at(db, position),
    day: recap.day,
    place: recap.place,
    present: team.teammates(db, present),
    absent: team.teammates(db, absent),
    may_correct: topic.was_there(reading.reader, position),
  }
}

// Returns who was present, and who was absent.
fn attendance(topic: Topic, position: Int, recap: Recap) -> (List<Text>, List<Text>) {
  var present = List<Text>(), absent = List<Text>()
  for person in Set.of(recap.ticked + recap.concerned + topic.concerned) {
    if topic.was_there(person, position) { present.push(person) } else { absent.push(person) }
  }

  (present, absent)
}
