// The helpers that scenes share: their people, shorthands for the calls that their pages would
// make, steps on a page, the mail that they get, and races.
import calls { Edit, ExportCall, Seen }
import tasks
import test_tabs { BrowserTab, css }
import time
import server/scenarios { Checkpoint, TestClient, checkpoint, move_clock, wait }
import ./account { signed_in }
import ./board { Shelf }
import ./closing
import ./leave
import ./people { id_of, invited }
import ./provisional
import ./recaps { Report }
import ./responses
import ./roles { Role }
import ./seating
import ./spells { Days, Spell }
import ./thread { Thread }
import ./topics

// ## People

pub data Actor { client: TestClient, id: Text }

pub fn hire(name: Str, role: Role = :member) -> Actor {
  (client, id) = invited(name, role)
  Actor { client, id }
}

// The admin whom the settings add.
pub fn first_admin() -> Actor {
  client = signed_in("admin")
  Actor { id: id_of(client, "admin@example.com"), client }
}

// Adds a colleague who has yet to accept, which is quicker than `hire`, and returns their id.
pub fn Actor.invite(self, name: Str, email: Str = "") -> Text {
  address = if email.is_empty() { "{name}@example.com" } else { Text(email) }
  @client.send(Server.people.invite(name, address, :member))
  id_of(@client, address)
}

pub fn Actor.disable(self, other: Actor) {
  @client.send(Server.people.set_disabled(other.id, true))
}

// Disabling signed them out, so they sign in again.
pub fn Actor.enable(self, edit other: Actor, name: Str) {
  @client.send(Server.people.set_disabled(other.id, false))
  other.client = signed_in(name)
}

// ## Topics

pub fn lunch(present: [Actor], day: Str = "2027-03-01") -> Report {
  Report {
    words: "We chose the window.",
    day: on_day(day),
    place: :lunch,
    ticked: present.map(it => it.id),
  }
}

pub fn Actor.start(self, title: Str, others: [Actor], is_private: Bool = false) -> Text {
  @client.send(Server.topics.start(title, "", others.map(it => it.id), is_private))
}

pub fn Actor.thread(self, topic: Str) -> Thread {
  :whole(whole) = @client.send(Server.thread.get(topic)) else panic("they got only an excerpt")
  whole
}

pub fn Actor.recap(self, topic: Str, present: [Actor], day: Str = "2027-03-01") {
  @client.send(Server.recaps.post(topic, lunch(present, day)))
}

pub fn Actor.correct(self, topic: Str, position: Int) {
  @client.send(Server.recaps.correct(topic, position))
}

pub fn Actor.reply(self, topic: Str, words: Str) {
  @client.send(Server.responses.reply(Seen.of(@thread(topic).prompt), words))
}

pub fn Actor.add_nothing(self, topic: Str) {
  @client.send(Server.responses.add_nothing(Seen.of(@thread(topic).prompt)))
}

pub fn Actor.close(self, topic: Str) {
  @client.send(Server.closing.close(Seen.of(@thread(topic).revision), "The window it is."))
}

pub fn Actor.go_ahead(self, topic: Str, words: Str = "Try the mezzanine") {
  @client.send(Server.provisional.post(Seen.of(@thread(topic).revision), words))
}

pub fn Actor.reopen(self, topic: Str) {
  @client.send(Server.closing.reopen(Seen.of(@thread(topic).revision)))
}

pub fn Actor.step_off(self, topic: Str) { @client.send(Server.seating.step_off(topic)) }

pub fn Actor.take_off(self, topic: Str, other: Actor) {
  @client.send(Server.seating.remove(topic, other.id))
}

// The names of those whom the topic is waiting for.
pub fn Actor.awaited(self, topic: Str) -> List<Text> {
  @thread(topic).seats.filter(seat => seat.turn is :awaited).map(seat => seat.person.name)
}

// The titles on the first page of their board.
pub fn Actor.titles(self, shelf: Shelf = :open, search: Str = "") -> List<Text> {
  @client.send(Server.board.list(shelf, search, 1)).cards.map(card => card.title)
}

// ## Days and leave

// A scene starts on 2027-03-01.
pub fn on_day(day: Str) -> time.Date { time.Date.parse(day) else panic("that isn't a date") }

pub fn march(day: Int) -> time.Date { on_day("2027-03-{day.zero_pad(2)}") }

pub fn in_march(first: Int, last: Int) -> Days { Days { first: march(first), last: march(last) } }

// Moves the clock on to that day of March, keeping the time of day, and lets any job run.
pub fn skip_to(day: Int) {
  wait(20s)
  now = Moment.checked_from_ms(checkpoint().at) else panic("that isn't a time")
  move_clock(24h * time.days_between(time.date(now), march(day)))
  wait(20s)
}

pub fn Actor.spells(self) -> List<Spell> { @client.send(Server.leave.mine()) }

// These take days of March 2027, and the last two act on their earliest spell.
pub fn Actor.add_leave(self, first: Int, last: Int) {
  @client.send(Server.leave.add(in_march(first, last)))
}

pub fn Actor.change_leave(self, first: Int, last: Int) {
  spell = copy @spells()[0]
  _ = @client.send(Server.leave.change(spell.id, Edit.of(spell.days, in_march(first, last))))
}

pub fn Actor.remove_leave(self) { @client.send(Server.leave.remove(Seen.of(@spells()[0]))) }

// Each of its people who is shown as away, and until when.
pub fn Actor.sees_away(self, topic: Str) -> List<(Text, time.Date)> {
  @thread(topic).seats.filter_map(seat => (seat.person.name, try seat.away_until))
}

// ## On a page

// The labels of the fields for picking people, and what they say of a name that's only typed.
pub const concerns = "Who else does it concern?"
pub const anyone_else = "Was anyone else there?"
pub const pick_or_clear = "Pick the name from the list, or clear it."

// Types their name, or else `typed`, which has to leave them as the only one who is offered.
pub fn pick(tab: BrowserTab, field: Str, name: Str, typed: Str? = none) {
  tab.type(field, typed else name)
  expect tab.count(css("[role=option]")) == 1
  tab.click(css("[role=option]", showing: name))
}

// Opens the topic's screen and then its recap form, and types these words there.
pub fn Actor.write_recap(self, topic: Str, words: Str = "Window seats rotate.") -> BrowserTab {
  tab = @client.open_tab("/topics/{topic}")
  tab.click("Post a recap")
  tab.type("What was said?", words)
  tab
}

// ## Mail

// The title and the sentence of each mail to them.
pub fn mail_to(name: Str, since: Checkpoint) -> List<Text> {
  wait(20s)
  since.outgoing_calls("MAIL {name}@example.com")
    .map(call => scenarios.last_as_reply([call]).body.lines()[..2].join(": "))
}

// ## Races

// Sends these calls at once, in many orders. After each, `check` gets their statuses, as listed.
pub fn race(racers: [(Actor, ExportCall<()>)], check: fn(List<Int>)) {
  simulate(only: [], () => {
    check(
      tasks.map_index(racers.size, i => Int(racers[i].0.client.post_call(racers[i].1).status()))
    )
  })
}
