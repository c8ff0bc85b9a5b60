// Writes and sends each catch-up, the one email for all that someone's leave held back.
import ./access { Reading }
import ./catch_ups { CatchUp, CatchUps }
import ./notices { Reason }
import ./state { State }
import ./topic_mail { Letter }

// These are in the past, since later events may have overtaken them.
table what_happened(reason: Reason) -> Str {
  :listed                 => "You were listed on it."
  :taken_off              => "You were taken off it."
  :your_turn or :reminder => "You missed a conversation."
  :ticked                 => "You were ticked as present in a recap. If that's wrong, correct it."
  :handed_over            => "It was handed to you."
  :all_heard              => "It became ready to close."
  :decided                => "It was closed, with a decision."
  :reopened               => "It was reopened."
  :going_ahead            => "It got a provisional decision."
}

// Runs until the server stops.
pub fn send_catch_ups() {
  topic_mail.send_all(CatchUps {}, to: it => it.person, write: write, keep: catch_ups.put_off)
}

// What there is to say of one topic. If it has no reasons, it's left out.
data Item { title: Text, link: Href, reasons: List<Reason>, is_waiting: Bool }

// Returns none if there's nothing to tell. This makes an item for every topic, and leaves `letter`
// to drop the empty ones, since the proof in privacy_claims.stet can follow a title through a `map`
// but not into a `filter` or a loop.
pub fn write(db: State, site_url: Href, catch_up: CatchUp) -> Letter? {
  held = Map.of(catch_up.news, news => (news.topic, news.reasons))
  items =
    db.topics.all().keys().map(id => item(db, site_url, catch_up.person, id, held.get(id) else []))
  letter(items)
}

fn item(db: State, site_url: Href, person: Text, id: Text, held: [Reason]) -> Item {
  reading = access.find(db, person, id)
  is_waiting = reading is some(found) and found.topic.awaits(person)
  reasons = to_tell(reading, is_waiting, held)
  Item {
    title: topic_mail.title_for_mail(db, reading),
    link: topic_mail.link_to(site_url, id, reading, reasons),
    reasons,
    is_waiting,
  }
}

fn to_tell(reading: Reading?, is_waiting: Bool, held: [Reason]) -> List<Reason> {
  var reasons = held.filter(reason => topic_mail.may_tell(reading, reason))
  if is_waiting and not reasons.has(:your_turn) { reasons.insert(0, :your_turn) }
  reasons
}

fn letter(items: [Item]) -> Letter? {
  told = items.filter(it => not it.reasons.is_empty())
  if told.is_empty() { return none }
  Letter {
    subject: "Welcome back: what happened while you were away",
    text: section("Waiting for your response", told.filter(it => it.is_waiting))
      + section("While you were away", told.filter(it => not it.is_waiting)),
  }
}

fn section(heading: Str, items: [Item]) -> Text {
  if items.is_empty() { return "" }
  paragraphs = items.map(it => {
    sentences = it.reasons.map(reason => Text(what_happened(reason))).join(" ")
    "{it.title}\n{sentences}\n{it.link}\n\n"
  })

  "{heading}:\n\n{paragraphs.join("")}"
}
