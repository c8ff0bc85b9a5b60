// These tests break each rule on purpose. The mutations never do, so nothing else would notice if a
// rule were weakened or removed.
import ./office { in_march, march }
import ./spells { Spell }
import ./topic { Entry, Event, lunch_with, topic_after }

// Ann's private topic is waiting for Cy, who missed lunch. Di isn't on it.
fn sample_state() -> State {
  var sample = State {}
  for id in ["ann", "bo", "cy", "di"] {
    sample.colleagues.insert(id, Colleague { name: "Someone" })
  }

  var desks = topic_after([("ann", lunch_with(["ann", "bo"]))])
  desks.is_private = true
  sample.topics.insert("desks", desks)
  sample.posts.insert(("desks", 0), Private("desks", Text("We chose the window.")))
  sample
}

fn sample_after(steps: [(Text, Event)]) -> State {
  var sample = sample_state()
  for (author, event) in steps {
    _ = sample.topics.update("desks", desks => desks.record(entry(author, event)))
  }

  sample
}

// Returns the name of the rule that stops `user` from making this edit on 5 March, or "" if none
// does.
fn broken_rule(
  user: Str,
  role: Role = :admin,
  before: State = sample_state(),
  make_edit: fn(edit State),
) -> Text {
  var after = copy before, tx = saved_state.fake_tx(user, march(5).start_of_day(), role.rank())
  make_edit(edit after)
  saved_state.run_rules(before, after, edit tx)
  if tx.broken_rule is some(rule) { "{rule.text()}" } else { "" }
}

fn topic_rule(user: Str, before: State = sample_state(), make_edit: fn(edit Topic)) -> Text {
  broken_rule(user, before: before, db => {
    _ = db.topics.update("desks", desks => make_edit(edit desks))
  })
}

// The same for a change that records these events in the user's name.
fn event_rule(user: Str, events: [Event], before: State = sample_state()) -> Text {
  topic_rule(user, before, desks => {
    for event in events { desks.record(entry(user, event)) }
  })
}

fn entry(author: Str, event: Event) -> Entry { Entry { author, at: Moment.epoch(), event } }

test "only a coordinator can change someone else's details" {
  gone = Colleague { name: "Ann", has_left: true }
  expect broken_rule("ann", :member, db => db.colleagues.put("ann", gone)) == ""
  expect broken_rule("bo", :coordinator, db => db.colleagues.put("ann", gone)) == ""
  expect broken_rule("bo", :member, db => db.colleagues.put("ann", gone)).contains("coordinator")
}

test "nobody is given a current colleague's name, or comes back with one" {
  var before = sample_state()
  before.colleagues.put("bo", Colleague { name: "Bo" })
  before.colleagues.put("old-bo", Colleague { name: "Bo", has_left: true })
  id = each("ann", "new", "old-bo")
  rule_for_bo =
    broken_rule("ann", before: before, db => db.colleagues.put(id, Colleague { name: "Bo" }))
  expect rule_for_bo.contains("colleague's name")
  expect broken_rule("ann", before: before, db => db.colleagues.put(id, Colleague { name: "Al" }))
    == ""

  // Ann already shares hers, which doesn't stop her other changes.
  quiet = Colleague { name: "Someone", wants_mail: false }
  expect broken_rule("ann", db => db.colleagues.put("ann", quiet)) == ""
}

fn put_on_leave(edit db: State, person: Str, first: Int, last: Int) {
  var leave = Leave()
  leave.add(Spell { id: "holiday", days: in_march(first, last) })
  db.leave.put(person, leave)
}

test "only I can say when I'm away" {
  user = each("cy", "ann", "")
  var before = sample_state()
  put_on_leave(edit before, "cy", 1, 12)
  added = broken_rule(user, db => put_on_leave(edit db, "cy", 1, 12))
  changed = broken_rule(user, before: before, db => put_on_leave(edit db, "cy", 1, 13))
  removed = broken_rule(user, before: before, db => db.leave.remove("cy"))
  for rule in [added, changed, removed] {
    expect if user == "cy" { rule == "" } else { rule.contains("is away") }
  }
}

test "only its owner can say what a topic is about" {
  subject = Private("desks", Subject { title: "Desks", background: "" })
  expect broken_rule("ann", db => db.subjects.put("desks", subject)) == ""
  expect broken_rule("bo", db => db.subjects.put("desks", subject)).contains("is about")
  expect broken_rule("ann", db => db.subjects.put("no-topic", subject)).contains("is about")
}

test "nobody can post in someone else's name" {
  expect topic_rule("cy", desks => desks.record(entry("cy", :nothing_to_add))) == ""
  expect topic_rule("ann", desks => desks.record(entry("cy", :nothing_to_add))).contains("name")
  expect topic_rule("ann", desks => desks.record(entry("bo", :correction(0)))).contains("name")
  forged = topic_after([("cy", :reply)])
  expect broken_rule("ann", db => db.topics.put("new", forged)).contains("name")
}

test "what has been posted stays as it is" {
  expect topic_rule("ann", desks => desks.entries.clear()).contains("entries")
  everyone_came = entry("ann", lunch_with(["ann", "bo", "cy"]))
  expect topic_rule("ann", desks => { desks.entries[0] = everyone_came }).contains("entries")
  expect broken_rule("ann", db => db.topics.remove("desks")).contains("entries")
  other_words = Private("desks", Text("We chose the door."))
  expect broken_rule("ann", db => db.posts.put(("desks", each(0, 1)), other_words))
    .contains("words")
}

test "a topic is closed only by its owner, once it has heard everyone" {
  expect topic_rule("ann", desks => desks.record(entry("ann", :closed))).contains("heard")
  heard = sample_after([("cy", :reply)])
  expect topic_rule("ann", heard, desks => desks.record(entry("ann", :closed))) == ""
  expect topic_rule("bo", heard, desks => desks.record(entry("bo", :closed))).contains("close")
}

test "only its owner decides a topic provisionally, and only while all it awaits are away" {
  var cy_away = sample_state(), cy_back = sample_state()
  put_on_leave(edit cy_away, "cy", 5, 5)
  put_on_leave(edit cy_back, "cy", 1, 4)
  var cy_disabled = copy cy_away
  cy_disabled.colleagues.put("cy", Colleague { name: "Cy", has_left: true })
  expect event_rule("ann", [:provisional], cy_away) == ""

  broken = [
    event_rule("bo", [:provisional], cy_away),
    event_rule("ann", [:provisional], cy_back),
    event_rule("ann", [:provisional], cy_disabled),
    event_rule("ann", [lunch_with(["ann"]), :provisional], cy_away),
    broken_rule("ann", db => db.topics.put("new", topic_after([("ann", :provisional)]))),
  ]
  for rule in broken { expect rule.contains("provisionally") }
}

test "being away, or a provisional decision, lets nobody close a topic or take a seat or an owner" {
  var before = sample_after([("ann", :provisional)])
  put_on_leave(edit before, "cy", 1, 12)
  put_on_leave(edit before, "ann", 1, 12)
  expect event_rule("ann", [:closed], before).contains("heard")
  expect event_rule("ann", [:removed("cy")], before).contains("taken off")
  expect event_rule("bo", [:handed_to("bo")], before).contains("taken from")
}

test "after a recap, only those who have left can be taken off a topic by its owner" {
  expect topic_rule("ann", desks => desks.concerned.truncate(2)).contains("taken off")
  var without_cy = sample_state()
  without_cy.colleagues.put("cy", Colleague { name: "Cy", has_left: true })
  expect event_rule("ann", [:removed("cy")], without_cy) == ""
  expect topic_rule("bo", without_cy, desks => desks.concerned.truncate(2)).contains("taken off")
}

// Ann has taken Cy off, who has left.
fn sample_without_cy() -> State {
  var sample = sample_after([("ann", :removed("cy"))])
  sample.colleagues.put("cy", Colleague { name: "Cy", has_left: true })
  sample
}

test "whoever comes back to the team is put back on their topics" {
  is_put_back = each(true, false)
  rule = broken_rule("ann", before: sample_without_cy(), db => {
    db.colleagues.put("cy", Colleague { name: "Cy" })
    if is_put_back {
      _ = db.topics.update("desks", desks => desks.record(entry("ann", :returned("cy"))))
    }
  })

  expect if is_put_back { rule == "" } else { rule.contains("put back") }
}

test "nobody steps off while it's their turn" {
  expect event_rule("bo", [:removed("bo")]) == ""
  expect event_rule("cy", [:removed("cy")], sample_after([("cy", :reply)])) == ""
  expect event_rule("cy", [:removed("cy")]).contains("their turn")
  expect event_rule("bo", [:correction(0), :removed("bo")]).contains("their turn")
}

test "a topic concerns its owner" {
  expect event_rule("ann", [:handed_to("bo"), :removed("ann")]) == ""
  expect event_rule("ann", [:removed("ann")]).contains("concerns its owner")
  expect event_rule("ann", [:handed_to("di")]).contains("concerns its owner")
  for_others = Topic { ..topic_after([("di", :started)]), owner: "di" }
  expect broken_rule("di", db => db.topics.put("new", for_others)).contains("concerns its owner")
}

test "a topic isn't taken from its owner" {
  expect event_rule("ann", [:handed_to("bo")]) == ""
  expect topic_rule("bo", desks => { desks.owner = "bo" }).contains("taken from")
}

test "when an owner has left, only someone on the topic takes it over, and for themselves" {
  var without_ann = sample_state()
  without_ann.colleagues.put("ann", Colleague { name: "Ann", has_left: true })
  expect event_rule("bo", [:handed_to("bo")], without_ann) == ""
  expect event_rule("bo", [:handed_to("cy")], without_ann).contains("taken from")
  expect event_rule("di", [:added(["di"]), :handed_to("di")], without_ann).contains("taken from")
}

test "a private topic stays private" {
  expect event_rule("ann", [:added(["di"])]) == ""
  expect topic_rule(each("bo", "di"), desks => desks.concerned.push("di")).contains("private")
  expect topic_rule("ann", desks => { desks.is_private = false }).contains("private")
}

test "anyone but its owner can only put back on a private topic someone who is being enabled" {
  (person, is_enabled) = (each("cy", "di"), each(true, false))
  var before = sample_without_cy()
  before.colleagues.put("di", Colleague { name: "Di", has_left: true })
  rule = broken_rule("bo", before: before, db => {
    _ = db.colleagues.update(person, details => { details.has_left = not is_enabled })
    _ = db.topics.update("desks", desks => desks.record(entry("bo", :returned(person))))
  })

  expect if person == "cy" and is_enabled { rule == "" } else { rule.contains("private") }
}

test "no outsider is ticked in a private topic" {
  expect event_rule("bo", [lunch_with(["bo", "cy"])]) == ""
  expect event_rule(each("ann", "bo"), [lunch_with(["bo", "di"])]).contains("no outsider")
}

test "a change of owner, people or closed state is saved with its entry, or not at all" {
  event = each(
    Event.handed_to("bo"),
    Event.added(["di"]),
    Event.returned("di"),
    Event.removed("cy"),
    Event.closed,
    Event.reopened,
  )
  var before =
    sample_after([("cy", :reply), ("ann", if event is :reopened { :closed } else { :reply })])
  before.colleagues.put("cy", Colleague { name: "Cy", has_left: true })
  expect event_rule("ann", [event], before) == ""

  without_entry = topic_rule("ann", before, desks => {
    desks.record(entry("ann", event))
    _ = desks.entries.pop()
  })

  with_wrong_entry = topic_rule("ann", before, desks => {
    desks.record(entry("ann", event))
    desks.entries[desks.entries.size - 1].event = :reminded
  })

  without_change = topic_rule("ann", before, desks => desks.entries.push(entry("ann", event)))
  for rule in [without_entry, with_wrong_entry, without_change] {
    expect rule.contains("follow its history")
  }
}

fn titled(title: words.Title) -> Private<Subject> {
  Private("desks", Subject { title, background: "" })
}

// Ann changed "Tables" to "Desks" in position 1.
fn reworded_sample() -> State {
  var sample = sample_after([("ann", :reworded)])
  sample.subjects.put("desks", titled("Desks"))
  sample.replaced.put(("desks", 1), titled("Tables"))
  sample
}

// She changes it to "Chairs". `kept` is what she saves as the wording that this replaced.
fn rewording_rule(events: [Event], kept: words.Title?) -> Text {
  broken_rule("ann", before: reworded_sample(), db => {
    db.subjects.put("desks", titled("Chairs"))
    if kept is some(title) { db.replaced.put(("desks", 2), titled(title)) }
    for event in events {
      _ = db.topics.update("desks", desks => desks.record(entry("ann", event)))
    }
  })
}

test "rewording a topic shows in its history, with the wording that it replaced" {
  expect rewording_rule([:reworded], "Desks") == ""
  expect rewording_rule([], "Desks").contains("rewording")
  expect rewording_rule([:reworded], none).contains("that it replaced")
  expect rewording_rule([:reworded], "Chairs").contains("that it replaced")
  expect rewording_rule([:reminded, :reworded], "Desks").contains("that it replaced")
}

test "an earlier wording is never changed, removed or made up" {
  before = reworded_sample()
  changed = broken_rule(
    "ann",
    before: before,
    db => db.replaced.put(("desks", each(0, 1, 2)), titled("Desks")),
  )
  removed = broken_rule("ann", before: before, db => db.replaced.remove(("desks", 1)))
  made_up = broken_rule("ann", before: before, db => {
    db.replaced.put(("desks", 2), titled("Sofas"))
    _ = db.topics.update("desks", desks => desks.record(entry("ann", :reworded)))
  })

  for rule in [changed, removed, made_up] { expect rule.contains("earlier wording") }
}
