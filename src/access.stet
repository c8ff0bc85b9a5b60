// Who may see and do what. Queries and mutations get their topics from these functions, and don't
// test the user themselves.
import calls
import server/backend { User }
import server/private_rows { Private }
import ./state { State }
import ./topic { Entry, Recap, Topic }
import ./words { Subject }

// These are the rules as NOTES.md gives them. They share no helper with the code that they check.

// It's a private topic of which they may read nothing at all.
pub spec fn is_outsider(topic: Topic, person: Text) -> Bool {
  topic.is_private
    and (every listed in topic.concerned { listed != person })
    and every entry in topic.entries {
      if entry.event is :recap(recap) {
        every ticked in recap.ticked { ticked != person }
      }
    }
}

// It's a private topic that doesn't concern them, whether or not it once did.
pub spec fn is_off(topic: Topic, person: Text) -> Bool {
  topic.is_private and every listed in topic.concerned { listed != person }
}

pub spec fn is_ticked(topic: Topic, person: Text, position: Int) -> Bool {
  0 <= position < topic.entries.size
    and topic.entries[position].event is :recap(recap)
    and recap.ticked.has(person)
}

pub spec fn is_readable(db: State, person: Text, id: Str) -> Bool {
  db.topics.row(id) is some(topic) and not is_off(topic, person)
}

// A topic, and someone who may read all of it. Only this module can make one.
pub check Reading { pub readonly id: Text, pub readonly topic: Topic, pub readonly reader: Text }

fn may_read(topic: Topic, person: Text) -> Bool { not topic.is_private or topic.concerns(person) }

pub fn find(db: State, person: Text, id: Str) -> Reading? {
  claim (result is not none) == is_readable(db, person, id)
  claim if result is some(found) {
    found.id == id and found.reader == person and db.topics.row(id) == found.topic
  }

  topic = try db.topics.get(id)
  if may_read(topic, person) { Reading { id, topic, reader: person } } else { none }
}

// A private topic gets the same answer as one that doesn't exist.
const missing = "That topic doesn't exist, or it's private."

pub fn reading(db: State, user: User, id: Str) -> Reading {
  claim succeeds == is_readable(db, user.id, id)
  claim if succeeds {
    result.id == id and result.reader == user.id and db.topics.row(id) == result.topic
  }

  find(db, user.id, id) else fail calls.not_found(missing)
}

// This and `Tick.words` are the only ways into a private row. It gives none for a row of any other
// topic.
pub fn read_words<T>(reading: Reading, stored: Private<T>) -> read T? {
  from stored

  claim if result is not none { stored.owner == reading.id }

  stored.read(private_rows.read_as(reading.id))
}

pub fn Reading.subject(self, db: State) -> Subject {
  stored = db.subjects.get(@id) else panic("a topic is saved with its subject")
  read_words(self, stored) else panic("a subject belongs to its topic")
}

pub fn Reading.words_at(self, db: State, position: Int) -> Text {
  stored = db.posts.get((@id, position)) else panic("such an entry is saved with its words")
  read_words(self, stored) else panic("words belong to their topic")
}

// What the rewording in that position replaced, or none if it was saved before those were kept.
pub fn Reading.replaced_at(self, db: State, position: Int) -> Subject? {
  stored = try db.replaced.get((@id, position))
  read_words(self, stored) else panic("a wording belongs to its topic")
}

// A recap that ticked someone, which they may read and correct even once they're off the topic.
// Only this module can make one.
pub check Tick {
  pub readonly id: Text,
  pub readonly position: Int,
  pub readonly writer: Text,
  pub readonly recap: Recap,
  pub readonly is_corrected: Bool,
}

// If no recap ticked them, it's as if the topic didn't exist.
pub fn ticks(db: State, user: User, id: Str) -> List<Tick> {
  claim succeeds
    == (db.topics.row(id) is some(topic)
      and any position in 0..topic.entries.size { is_ticked(topic, user.id, position) })
  claim if succeeds and db.topics.row(id) is some(topic) {
    every tick in result { tick.id == id and is_ticked(topic, user.id, tick.position) }
  }

  topic = db.topics.get(id) else fail calls.not_found(missing)
  found = ticks_in(id, topic, user.id)
  if found.is_empty() { fail calls.not_found(missing) }
  found
}

fn ticks_in(id: Str, topic: Topic, person: Text) -> List<Tick> {
  topic.recaps_ticking(person).map(position => tick_at(id, topic, person, position))
}

fn tick_at(id: Str, topic: Topic, person: Text, position: Int) -> Tick {
  recap = topic.recap_at(position) else panic("only a recap has ticks")
  writer = topic.entries[position].author
  Tick { id, position, writer, recap, is_corrected: not topic.was_there(person, position) }
}

pub proof fn others_leave_ticks_alone(id: Str, was: Topic, now: Topic, person: Text, entry: Entry) {
  require now.entries[..] == was.entries + [entry] and entry.author != person
  require not is_ticked(now, person, was.entries.size)
  claim identical(ticks_in(id, now, person), ticks_in(id, was, person))

  prove now.positions()[..] == was.positions() + [was.entries.size]

  filter_join(was.positions(), [was.entries.size], position => now.ticks(person, position))
  filter_same(
    was.positions(),
    position => now.ticks(person, position),
    position => was.ticks(person, position),
  )
  prove now.recaps_ticking(person) == was.recaps_ticking(person)
  prove every position in was.recaps_ticking(person) {
    identical(tick_at(id, now, person, position), tick_at(id, was, person, position))
  }
}

pub fn Tick.words(self, db: State) -> Text {
  stored = db.posts.get((@id, @position)) else panic("a recap is saved with its words")
  stored.read(private_rows.read_as(@id)) else panic("words belong to their topic")
}

// Whoever is ticked has to be able to read the recap, or they couldn't correct it.
pub fn may_be_ticked(db: State, topic: Topic, person: Text) -> Bool {
  topic.concerns(person) or (not topic.is_private and db.is_on_team(person))
}

// To `manage` a topic is to do any of what only its owner may while it's open, such as closing it.
pub type Action = post | correct | join | step_off | take_over | manage | reopen

type Standing = owner | concerned | onlooker

fn standing(topic: Topic, person: Text) -> Standing {
  if topic.owner == person { return :owner }
  if topic.concerns(person) { :concerned } else { :onlooker }
}

// The first row that matches wins. An account's role plays no part in this.
table refusals(action: Action, who: Standing, is_closed: Bool) -> Str? {
  :correct   | _          | _    => none
  :take_over | :concerned | _    => none
  :reopen    | :owner     | true => none
  _          | _          | true => "This topic has been closed. Its owner can reopen it."
  :reopen    | _          | _    => "This topic is already open."
  :join      | :onlooker  | _    => none
  :join      | _          | _    => "This topic already concerns you."
  :manage    | :owner     | _    => none
  :manage    | _          | _    => "Only the topic's owner can do that."
  _          | :onlooker  | _    => "You aren't among the people this topic concerns."
  :step_off  | :owner     | _    => "Hand the topic over before you step off."
  :take_over | _          | _    => "You already own this topic."
  :step_off  | _          | _    => none
  :post      | _          | _    => none
}

// Returns why a reader may not do this, or none if they may. The topic's screen asks this too, so
// it offers only what the server would allow.
pub fn refusal(db: State, topic: Topic, person: Text, action: Action) -> Str? {
  if refusals(action, standing(topic, person), topic.is_closed) is some(reason) { return reason }
  match action {
    :join if topic.is_private => "Only its owner can add people to a private topic."
    :step_off if topic.awaits(person) => "It's your turn. Respond before you step off."
    :take_over if db.is_on_team(topic.owner) => "This topic's owner is still on the team."
    else => none
  }
}

// Returns why the owner may not take this person off the topic, or none if they may.
pub fn removal_refusal(db: State, topic: Topic, person: Text) -> Str? {
  match standing(topic, person) {
    :owner => "A topic always concerns its owner."
    :onlooker => "They're no longer on this topic."
    :concerned if topic.has_recap() and db.is_on_team(person) =>
      "There has been a recap, so only they can take themselves off."
    :concerned => none
  }
}

pub fn may_be_handed(db: State, topic: Topic, person: Text) -> Bool {
  standing(topic, person) is :concerned and db.is_on_team(person)
}

// Returns the topic if `user` may do `action` to it. Otherwise the page shows why they may not.
// A tick can be corrected by someone who may no longer read the topic, so don't show them this.
pub fn topic_to(db: State, user: User, id: Str, action: Action) -> Topic {
  if action is :correct
      and db.topics.get(id) is some(topic)
      and not topic.recaps_ticking(user.id).is_empty() {
    return topic
  }

  topic = copy reading(db, user, id).topic
  if refusal(db, topic, user.id, action) is some(reason) { fail calls.forbidden(reason) }
  topic
}
