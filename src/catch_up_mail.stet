// Sends each catch-up, the one email that stands for all those which someone's leave held back.
import server/jobs { Queue }
import ./access { Reading }
import ./catch_ups { CatchUp, CatchUps }
import ./mail_settings { Mailer }
import ./notice_mail { Outcome }
import ./notices { Reason }
import ./state { database, State }

// These are in the past, since later events may have overtaken them.
table what_happened(reason: Reason) -> Str {
  :listed                 => "You were listed on it."
  :taken_off              => "You were taken off it."
  :your_turn or :reminder => "You missed a conversation."
  :ticked                 => "You were ticked as present in a recap. If that's wrong, correct it."
  :handed_over            => "It was handed to you."
  :all_heard              => "It became ready to close."
  :decided                => "It was closed, with a decision."
  :reopened               => "It was reopened."
  :going_ahead            => "It got a provisional decision."
}

// Runs until the server stops. `account_mail.send_links` logs what's wrong with the settings.
pub fn send_catch_ups() {
  (mailer, site_url) = (mail_settings.mailer(), mail_settings.site_url()) catch _ { return }
  CatchUps {}.run(
    database,
    :one_peer,
    job => send(mailer, site_url, job.value),
    (db, tx, catch_up, outcome) => if outcome is :away {
      catch_ups.put_off(edit db, edit tx, catch_up)
    },
  )
}

// A catch-up may have waited, so this looks at how things stand now.
fn send(mailer: Mailer, site_url: Href, catch_up: CatchUp) -> Outcome {
  db = database.state()
  if not db.takes_mail(catch_up.person) { return :done }
  if db.is_away(catch_up.person, Clock.now()) { return :away }
  text = write(db, site_url, catch_up) else return :done
  notice_mail.send_to(
    mailer,
    catch_up.person,
    "Welcome back: what happened while you were away",
    text,
  )
  :done
}

// Returns none if there's nothing to tell.
pub fn write(db: State, site_url: Href, catch_up: CatchUp) -> Text? {
  (waiting, others) = items(db, catch_up)
  if waiting.is_empty() and others.is_empty() { return none }
  section("Waiting for your response", waiting.map(it => paragraph(db, site_url, it)))
    + section("While you were away", others.map(it => paragraph(db, site_url, it)))
}

// `reading` is none for a private topic that they're no longer on.
data Item { id: Text, reading: Reading?, reasons: List<Reason> }

// Returns the topics that are waiting for their response, and then the others that have news.
fn items(db: State, catch_up: CatchUp) -> (List<Item>, List<Item>) {
  held = Map.of(catch_up.news, news => (news.topic, news.reasons))
  var waiting = List<Item>(), others = List<Item>()
  for id in db.topics.all().keys() {
    reading = access.find(db, catch_up.person, id)
    var reasons = (held.get(id) else []).filter(reason => notice_mail.may_tell(reading, reason))
    if reading is some(found) and found.topic.awaits(catch_up.person) {
      if not reasons.has(:your_turn) { reasons.insert(0, :your_turn) }
      waiting.push(Item { id, reading, reasons })
    } else if not reasons.is_empty() {
      others.push(Item { id, reading, reasons })
    }
  }

  (waiting, others)
}

fn section(heading: Str, paragraphs: [Text]) -> Text {
  if paragraphs.is_empty() { "" } else { "{heading}:\n\n{paragraphs.join("")}" }
}

fn paragraph(db: State, site_url: Href, item: Item) -> Text {
  sentences = item.reasons.map(reason => Text(what_happened(reason))).join(" ")
  link = notice_mail.link_to(site_url, item.id, item.reading, item.reasons)
  "{notice_mail.title_for_mail(db, item.reading)}\n{sentences}\n{link}\n\n"
}
