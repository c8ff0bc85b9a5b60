// What notices and catch-ups share: how they're sent, and what they may say of a topic.
import error
import smtp
import server/backend { Tx }
import server/jobs { Queue }
import server/mail
import ./access { Reading }
import ./mail_settings { Mailer }
import ./notices { Reason }
import ./state { database, State }

// ## Sending

pub data Letter { subject: Text, text: Text }

// A mail is done with once it's sent or dropped. If they've gone away meanwhile, it's kept.
type Outcome = done | away

// Sends a queue's mail until the server stops. A job may have waited, so `write` is given how
// things stand now, and returns none to drop it. One for someone who has gone away is passed to
// `keep`.
pub fn send_all<Q: Queue>(
  queue: Q,
  to: concurrent fn(Q.Value) -> Text,
  write: concurrent fn(State, Href, Q.Value) -> Letter?,
  keep: fn(edit State, edit Tx, Q.Value),
) {
  // `account_mail.send_links` logs what's wrong with the settings.
  mailer = mail_settings.mailer() catch _ { return }
  queue.run(
    database,
    :one_peer,
    job => send(mailer, to(job.value), db => write(db, mailer.site_url, job.value)),
    (db, tx, value, outcome) => if outcome is :away { keep(edit db, edit tx, value) },
  )
}

fn send(mailer: Mailer, person: Text, write: fn(State) -> Letter?) -> Outcome {
  db = database.state()
  if not db.takes_mail(person) { return :done }
  if db.is_away(person, Clock.now()) { return :away }
  if write(db) is some(letter) { send_to(mailer, person, letter) }
  :done
}

const closing = "You can turn these emails off on your account's page.\n"

fn send_to(mailer: Mailer, person: Text, letter: Letter) {
  member = database.members().get(person) else return
  address =
    smtp.Address.parse_international(member.name) else fail jobs.give_up(error.other("bad address"))
  message = smtp.Mail {
    sender: smtp.Mailbox { name: "What Was Said at Lunch", address: mailer.sender },
    to: [smtp.Mailbox { name: "", address }],
    subject: letter.subject,
    text: "{letter.text}{closing}",
  }

  jobs.require_sent(mail.try_send_smtp(mailer.relay, "", message))
}

// ## What a mail may say

// Someone who is no longer on a private topic is told only that, and of a tick to check.
pub fn may_tell(reading: Reading?, reason: Reason) -> Bool {
  reading is not none or reason is :taken_off | :ticked
}

pub fn link_to(site_url: Href, id: Str, reading: Reading?, reasons: [Reason]) -> Href {
  if reading is not none or reasons.has(:ticked) { "{site_url}/topics/{id}" } else { site_url }
}

const private_title = "A private topic"

// None of a private topic's words leave by mail.
pub fn title_for_mail(db: State, found: Reading?) -> Text {
  claim found?.topic.is_private == false or result == private_title

  reading = found else return private_title
  if reading.topic.is_private { return private_title }
  on_one_line(reading.subject(db).title)
}

// A control character would spoil the mail's header.
fn on_one_line(title: Str) -> Text {
  var line = ""
  for character in title.chars {
    line.push_char(if character < ' ' or character == '\u{7f}' { ' ' } else { character })
  }

  line
}
