// Writes and sends each notice, the email about one thing that has happened on a topic.
import ./access
import ./notices { Notice, Notices, Reason }
import ./state { State }
import ./topic_mail { Letter }

table wording(reason: Reason) -> (Str, Str) {
  :listed      => ("This concerns you", "You've been listed on a topic.")
  :taken_off   => ("You've been taken off", "This topic will no longer wait for you.")
  :your_turn   => ("Your turn", "You missed a conversation. Reply, or say you have nothing to add.")
  :reminder    => ("Still your turn", "This can't close until you've responded.")
  :ticked      => ("Ticked as present", "A recap has you as present. If that's wrong, correct it.")
  :handed_over => ("Now yours", "This topic has been handed to you.")
  :all_heard   => ("Ready to close", "Everyone it concerns has had their turn.")
  :decided     => ("Decided", "This topic has been closed, with a decision.")
  :reopened    => ("Open again", "This topic has been reopened.")
  :going_ahead => ("Going ahead for now", "This topic has a provisional decision, and stays open.")
}

// Runs until the server stops.
pub fn send_notices() {
  topic_mail.send_all(Notices {}, to: notice => notice.person, write: write, keep: notices.add)
}

// Returns none if it's no longer to be sent.
fn write(db: State, site_url: Href, notice: Notice) -> Letter? {
  reading = access.find(db, notice.person, notice.topic)
  if not topic_mail.may_tell(reading, notice.reason) { return none }
  is_awaited = reading is some(found) and found.topic.awaits(notice.person)
  if notice.reason is :your_turn | :reminder and not is_awaited { return none }

  (headline, sentence) = wording(notice.reason)
  title = topic_mail.title_for_mail(db, reading)
  link = topic_mail.link_to(site_url, notice.topic, reading, [notice.reason])
  Letter { subject: "{headline}: {title}", text: "{title}\n{sentence}\n\n{link}\n\n" }
}
