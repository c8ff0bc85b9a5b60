import test_tabs
import server/scenarios { anonymous, checkpoint, wait }
import ./main { play }
import ./office { hire, mail_to, skip_to }
import ./account { mailed_code }
import ./reset
import ./reminders
import ./seating

with scenarios

test "everyone but its writer is told of a recap, and the owner of the last response" {
  play(() => {
    (ann, bo, cy, di) = (hire("Ann"), hire("Bo"), hire("Cy"), hire("Di"))
    since = checkpoint()
    desks = ann.start("Desks", [bo, cy, di])
    expect mail_to("Bo", since) == ["Desks: You've been listed on a topic."]
    ann.recap(desks, [ann, bo])
    expect mail_to("Bo", since)[1..]
      == ["Desks: A recap has you as present. If that's wrong, correct it."]
    expect mail_to("Cy", since)[1..]
      == ["Desks: You missed a conversation. Reply, or say you have nothing to add."]
    expect scenarios.last_as_reply(since.outgoing_calls("MAIL"))
      .contains("https://app.example/topics/{desks}")

    cy.add_nothing(desks)
    expect mail_to("Ann", since).is_empty()
    di.add_nothing(desks)
    bo.reply(desks, "Good.")
    ann.close(desks)
    expect mail_to("Ann", since) == ["Desks: Everyone it concerns has had their turn."]
    expect mail_to("Di", since)[2..] == ["Desks: This topic has been closed, with a decision."]
  })
}

test "a mail leaves out a private title, and an odd one doesn't stop it" {
  play(() => {
    (ann, bo) = (hire("Ann"), hire("Bo"))
    since = checkpoint()
    _ = ann.start("Pay", [bo], is_private: true)
    expect mail_to("Bo", since) == ["A private topic: You've been listed on a topic."]
    _ = ann.start("Desks\nBcc:\u{0}x", [bo])
    expect mail_to("Bo", since)[1..] == ["Desks Bcc: x: You've been listed on a topic."]
  })
}

test "the owner can remind those who are awaited once a day, if they want mail" with test_tabs {
  play(() => {
    (ann, bo, cy, di) = (hire("Ann"), hire("Bo"), hire("Cy"), hire("Di"))
    desks = ann.start("Desks", [bo, cy, di])
    reminder = Server.reminders.send(desks)
    expect ann.client.send(reminder) fails e and e.message == "Nobody is left to remind."
    ann.recap(desks, [ann, bo])
    expect bo.client.send(reminder) fails e and e.kind is :forbidden
    settings = di.client.open_tab("/account")
    settings.click("Email me about my topics")
    settings.close()
    wait(1m)

    (since, tab) = (checkpoint(), ann.client.open_tab("/topics/{desks}"))
    tab.click("Send a reminder")
    expect tab.is_visible("Ann sent a reminder") and not tab.is_visible("Send a reminder")
    tab.close()
    expect mail_to("Cy", since) == ["Desks: This can't close until you've responded."]
    expect mail_to("Bo", since).is_empty() and mail_to("Di", since).is_empty()
    wait(23h)
    expect ann.client.send(reminder) fails e and e.message.contains("less than a day")
    wait(1h)
    ann.client.send(reminder)
  })
}

test "there's no reminder while a topic waits only for its owner, or for those who have left" {
  play(() => {
    (ann, bo, cy) = (hire("Ann", :coordinator), hire("Bo"), hire("Cy"))
    desks = ann.start("Desks", [bo, cy])
    ann.disable(cy)
    bo.recap(desks, [copy bo, each(copy ann, copy cy)])
    reminder = Server.reminders.send(desks)
    expect ann.client.send(reminder) fails e and e.message == "Nobody is left to remind."
    expect not ann.thread(desks).may_remind

    ann.recap(desks, [ann])
    ann.client.send(reminder)
  })
}

test "someone who is added after a recap is told that it's their turn" {
  play(() => {
    (ann, bo) = (hire("Ann"), hire("Bo"))
    (desks, since) = (ann.start("Desks", []), checkpoint())
    ann.recap(desks, [ann])
    ann.client.send(Server.seating.add(desks, [bo.id]))
    expect mail_to("Bo", since)
      == ["Desks: You missed a conversation. Reply, or say you have nothing to add."]
  })
}

test "someone who is added after a conversation that they were at is told that they're listed" {
  play(() => {
    (ann, bo) = (hire("Ann"), hire("Bo"))
    desks = ann.start("Desks", [])
    ann.recap(desks, [ann, bo])
    wait(1m)
    since = checkpoint()
    ann.client.send(Server.seating.add(desks, [bo.id]))
    expect mail_to("Bo", since) == ["Desks: You've been listed on a topic."]
  })
}

test "someone who is taken off is told, even if they can no longer read the topic" {
  play(() => {
    (ann, bo) = (hire("Ann"), hire("Bo"))
    (is_private, title) = each((false, "Desks"), (true, "A private topic"))
    desks = ann.start("Desks", [bo], is_private)
    wait(1m)
    since = checkpoint()
    ann.take_off(desks, bo)
    expect mail_to("Bo", since) == ["{title}: This topic will no longer wait for you."]
  })
}

test "people are told when they're handed a topic, and when a correction reopens it" {
  play(() => {
    (ann, bo) = (hire("Ann"), hire("Bo"))
    desks = ann.start("Desks", [bo])
    ann.recap(desks, [ann, bo])
    wait(1m)
    since = checkpoint()
    ann.client.send(Server.seating.hand_over(desks, bo.id))
    expect mail_to("Bo", since) == ["Desks: This topic has been handed to you."]
    bo.close(desks)
    ann.correct(desks, 1)
    expect mail_to("Bo", since)[1..] == ["Desks: This topic has been reopened."]
  })
}

test "someone who is away gets no mail about topics, and a reminder skips them" {
  play(() => {
    (ann, bo, cy) = (hire("Ann"), hire("Bo"), hire("Cy"))
    cy.add_leave(1, 12)
    since = checkpoint()
    desks = ann.start("Desks", [bo, cy])
    ann.recap(desks, [ann])
    wait(1m)
    reminder = Server.reminders.send(desks)
    ann.client.send(reminder)
    expect mail_to("Bo", since)[2..] == ["Desks: This can't close until you've responded."]

    bo.add_nothing(desks)
    skip_to(3)
    expect ann.client.send(reminder) fails e and e.message == "Nobody is left to remind."
    expect not ann.thread(desks).may_remind
    ann.go_ahead(desks)
    expect mail_to("Bo", since).size == 4 and mail_to("Cy", since).is_empty()

    anonymous().send(Server.reset.send_link("Cy@example.com"))
    expect not mailed_code("Cy", since).is_empty()
  })
}

test "a mail outlasts a relay that's down for two days, but is dropped after three" {
  (outage, count) = each((48h, 1), (80h, 0))
  play(() => {
    (ann, bo) = (hire("Ann"), hire("Bo"))
    scenarios.set_peer("smtp", :down)
    _ = ann.start("Desks", [bo])
    wait(outage)
    scenarios.set_peer("smtp", :ok)
    since = checkpoint()
    wait(6h)
    expect mail_to("Bo", since) == List.filled(count, Text("Desks: You've been listed on a topic."))
  })
}
