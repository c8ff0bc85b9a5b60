// The team's names, which every colleague may see.
import calls
import time
import unicode
import extra/text_order
import server/backend { Now, User }
import ./colleague { UserName }
import ./state { State }

pub data Teammate { key id: Text, name: Text, has_left: Bool }

pub fn teammate(db: State, id: Str) -> Teammate {
  Teammate { id, name: db.name_of(id), has_left: not db.is_on_team(id) }
}

// Returns these people in the order of their names.
pub fn teammates(db: State, ids: [Text]) -> List<Teammate> {
  var found = ids.map(id => teammate(db, id))
  text_order.sort_by(edit found, person => person.name)
  found
}

// Someone whom a form offers.
pub data Choice { key id: Text, name: Text, away_until: time.Date? }

export query everyone(_user: User, db: State, now: Now) -> List<Choice> {
  teammates(db, db.colleagues.all().keys().filter(id => db.is_on_team(id))).map(person => Choice {
    id: person.id,
    name: person.name,
    away_until: db.away_until(person.id, now),
  })
}

// Returns each of the colleagues that a form has chosen, once.
pub fn chosen(db: State, ids: [Text]) -> List<Text> {
  claim if succeeds {
    every id: Text { result.has(id) == ids.has(id) }
  }

  var people = List<Text>()
  for id in ids {
    if not db.is_on_team(id) {
      fail calls.invalid("Someone you chose isn't on the team any more.", field: "colleagues")
    }

    if not people.has(id) { people.push(id) }
  }

  people
}

// People are ticked by name, so if two shared one, the wrong one could lose their turn.
pub fn is_name_taken(db: State, id: Str, name: Str) -> Bool {
  wanted = look_of(name)
  others = db.colleagues.all().keys().filter(other => other != id and db.is_on_team(other))
  others.any(other => look_of(db.name_of(other)) == wanted)
}

// Returns the name for `id` to have, tidied.
pub fn free_name(db: State, id: Str, wanted: UserName) -> UserName {
  if look_of(wanted).is_empty() { fail calls.invalid("Enter a name.", field: "name") }
  if is_name_taken(db, id, wanted) {
    fail calls.invalid("A colleague has that name. Add a surname or an initial.", field: "name")
  }

  UserName.of(tidied(wanted)) else panic("a name that shows something still does once it's tidied")
}

// This is the same for two names that differ only in case, spacing or what can't be seen.
fn look_of(name: Str) -> Text {
  visible = unicode.split_where(name, unicode.is_default_ignorable).join("")
  unicode.name_key(unicode.nfkc(tidied(visible)))
}

// Leaves single spaces, and no controls. One that sets a direction could draw "nnA" as "Ann".
fn tidied(name: Str) -> Text {
  kept = unicode.split_where(name, character => {
    (unicode.category(character) is :control and not character.is_space())
      or character is '\u{202a}'..='\u{202e}' | '\u{2066}'..='\u{2069}'
  })

  unicode.words(kept.join("")).join(" ")
}
