// A topic's entries as the page shows them, with names in place of ids.
import time
import ../share/place { Place }
import ./access { Reading }
import ./state { State }
import ./team { Teammate }
import ./topic { Event, Recap }

pub data Conversation {
  words: Text,
  day: time.Date,
  place: Place,
  present: List<Teammate>,
  absent: List<Teammate>,
  may_correct: Bool,
}

pub type Happening =
  | started
  | recap(Conversation)
  | reply(Text)
  | nothing_to_add
  | correction(day: time.Date, place: Place)
  | closed(Text)
  | reopened

pub data Post { key position: Int, author: Text, at: Moment, happening: Happening }

pub fn posts(db: State, reading: Reading) -> List<Post> {
  var shown = List<Post>()
  for position, entry in reading.topic.entries {
    happening = describe(db, reading, position, entry.event)
    shown.push(Post { position, author: db.name_of(entry.author), at: entry.at, happening })
  }

  shown
}

fn describe(db: State, reading: Reading, position: Int, event: Event) -> Happening {
  match event {
    :started => :started
    :recap(recap) => :recap(conversation(db, reading, position, recap))
    :reply => :reply(reading.words_at(db, position))
    :nothing_to_add => :nothing_to_add
    :correction(corrected) => {
      recap = reading.topic.recap_at(corrected) else panic("only a recap can be corrected")
      :correction(recap.day, recap.place)
    }
    :closed => :closed(reading.words_at(db, position))
    :reopened => :reopened
  }
}

fn conversation(db: State, reading: Reading, position: Int, recap: Recap) -> Conversation {
  topic = reading.topic
  var present = List<Text>(), absent = List<Text>()
  for person in Set.of(recap.ticked + recap.concerned + topic.concerned) {
    if topic.was_there(person, position) { present.push(person) } else { absent.push(person) }
  }

  Conversation {
    words: reading.words_at(db, position),
    day: recap.day,
    place: recap.place,
    present: team.teammates(db, present),
    absent: team.teammates(db, absent),
    may_correct: present.has(reading.reader),
  }
}
