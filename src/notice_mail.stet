// Sends the queued notices.
import error
import smtp
import server/jobs { Queue }
import server/mail
import ./access { Reading }
import ./mail_settings { Mailer }
import ./notices { Notice, Notices, Reason }
import ./state { database, State }

table wording(reason: Reason) -> (Str, Str) {
  :listed      => ("This concerns you", "You've been listed on a topic.")
  :taken_off   => ("You've been taken off", "This topic will no longer wait for you.")
  :your_turn   => ("Your turn", "You missed a conversation. Reply, or say you have nothing to add.")
  :reminder    => ("Still your turn", "This can't close until you've responded.")
  :ticked      => ("Ticked as present", "A recap has you as present. If that's wrong, correct it.")
  :handed_over => ("Now yours", "This topic has been handed to you.")
  :all_heard   => ("Ready to close", "Everyone it concerns has had their turn.")
  :decided     => ("Decided", "This topic has been closed, with a decision.")
  :reopened    => ("Open again", "This topic has been reopened.")
  :going_ahead => ("Going ahead for now", "This topic has a provisional decision, and stays open.")
}

// Runs until the server stops. `account_mail.send_links` logs what's wrong with the settings.
pub fn send_notices() {
  (mailer, site_url) = (mail_settings.mailer(), mail_settings.site_url()) catch _ { return }
  Notices {}.run(
    database,
    :one_peer,
    job => send(mailer, site_url, job.value),
    (db, tx, notice, outcome) => if outcome is :away { notices.add(edit db, edit tx, notice) },
  )
}

// A mail is done with once it's sent or dropped. If they've gone away meanwhile, it's kept.
pub type Outcome = done | away

// A notice may have waited, so this looks at how things stand now.
fn send(mailer: Mailer, site_url: Href, notice: Notice) -> Outcome {
  db = database.state()
  if not db.takes_mail(notice.person) { return :done }
  if db.is_away(notice.person, Clock.now()) { return :away }
  reading = access.find(db, notice.person, notice.topic)
  if not may_tell(reading, notice.reason) { return :done }
  is_awaited = reading is some(found) and found.topic.awaits(notice.person)
  if notice.reason is :your_turn | :reminder and not is_awaited { return :done }

  (headline, sentence) = wording(notice.reason)
  title = title_for_mail(db, reading)
  link = link_to(site_url, notice.topic, reading, [notice.reason])
  send_to(mailer, notice.person, "{headline}: {title}", "{title}\n{sentence}\n\n{link}\n\n")
  :done
}

// Someone who is no longer on a private topic is told only that, and of a tick to check.
pub fn may_tell(reading: Reading?, reason: Reason) -> Bool {
  reading is not none or reason is :taken_off | :ticked
}

pub fn link_to(site_url: Href, id: Str, reading: Reading?, reasons: [Reason]) -> Href {
  if reading is not none or reasons.has(:ticked) { "{site_url}/topics/{id}" } else { site_url }
}

pub fn send_to(mailer: Mailer, person: Text, subject: Str, text: Str) {
  member = database.members().get(person) else return
  address =
    smtp.Address.parse_international(member.name) else fail jobs.give_up(error.other("bad address"))
  message = smtp.Mail {
    sender: smtp.Mailbox { name: "What Was Said at Lunch", address: mailer.sender },
    to: [smtp.Mailbox { name: "", address }],
    subject,
    text: "{text}{closing}",
  }

  jobs.require_sent(mail.try_send_smtp(mailer.relay, "", message))
}

const private_title = "A private topic"
const closing = "You can turn these emails off on your account's page.\n"

// None of a private topic's words leave by mail.
pub fn title_for_mail(db: State, found: Reading?) -> Text {
  claim found?.topic.is_private == false or result == private_title

  reading = found else return private_title
  if reading.topic.is_private { return private_title }
  on_one_line(reading.subject(db).title)
}

// A control character would spoil the mail's header.
fn on_one_line(title: Str) -> Text {
  var line = ""
  for character in title.chars {
    line.push_char(if character < ' ' or character == '\u{7f}' { ' ' } else { character })
  }

  line
}
