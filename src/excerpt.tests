// What's left of a private topic for someone who has stepped off it.
import calls { Edit, Seen }
import test_tabs { css }
import server/scenarios { checkpoint, wait }
import ./board { Shelf }
import ./closing
import ./main { play }
import ./office { Actor, hire, lunch, mail_to }
import ./recaps { Report }
import ./reminders
import ./responses
import ./seating
import ./thread
import ./topics

with scenarios

// Bo steps off between the recap that ticks everyone, which is in position 1, and the next.
fn rota(ann: Actor, bo: Actor, cy: Actor) -> Text {
  id = ann.client.send(Server.topics.start("Rota", "For weekends", [bo.id, cy.id], true))
  ann.client.send(Server.recaps.post(id, Report { ..lunch([ann, bo, cy]), words: "apple" }))
  bo.step_off(id)
  ann.client.send(Server.recaps.post(id, Report { ..lunch([ann]), words: "zebra" }))
  cy.reply(id, "mango")
  id
}

test "someone who has stepped off reads only the recaps that ticked them" with test_tabs {
  play(() => {
    (ann, bo, cy) = (hire("Ann"), hire("Bo"), hire("Cy"))
    id = rota(ann, bo, cy)
    cy.correct(id, 1)
    sent = bo.client.post_call(Server.thread.get(id))
    expect sent.contains("apple")
    for secret in ["Rota", "weekends", "zebra", "mango"] { expect not sent.contains(secret) }

    tab = bo.client.open_tab("/topics/{id}")
    expect tab.texts(css("h1")) == ["A private topic"]
    expect tab.texts(css(".recap .words")) == ["apple"] and tab.is_visible("What was said at lunch")
    expect tab.texts(css(".recap hgroup p")) == ["Mar 1, 2027 · written up by Ann"]
    expect tab.texts(css(".recap .name")) == ["Ann", "Bo", "Cy"]
    expect not tab.is_visible(corrected)

    tab.click("I wasn't there")
    tab.click("Correct the recap")
    expect tab.is_visible(corrected) and not tab.is_visible("I wasn't there")
    expect tab.texts(css(".recap .words")) == ["apple"]
    expect tab.texts(css(".recap .name")) == ["Ann", "Bo", "Cy"]
  })
}

const corrected = "You've said that you weren't there."

test "it isn't on their board or in their search, until they're put back on it" {
  play(() => {
    (ann, bo, cy) = (hire("Ann"), hire("Bo"), hire("Cy"))
    id = rota(ann, bo, cy)
    for search in ["", "Rota", "apple", "zebra"] {
      for shelf in Shelf.all { expect bo.titles(shelf, search).is_empty() }
    }

    bo.correct(id, 1)
    ann.client.send(Server.seating.add(id, [bo.id]))
    shown = bo.thread(id)
    expect shown.is_my_turn and shown.details.title == "Rota"
    expect shown.posts.size == ann.thread(id).posts.size
    expect bo.titles(:mine, "zebra") == ["Rota"]
  })
}

test "no refusal tells them whether it's closed" {
  is_closed = each(false, true)
  play(() => {
    (ann, bo, cy) = (hire("Ann"), hire("Bo"), hire("Cy"))
    id = rota(ann, bo, cy)
    if is_closed { ann.close(id) }
    shown = ann.thread(id)
    attempts = [
      Server.recaps.post(id, lunch([bo])),
      Server.responses.reply(Seen.of(shown.prompt), "Good."),
      Server.responses.add_nothing(Seen.of(shown.prompt)),
      Server.closing.close(Seen.of(shown.revision), "Done."),
      Server.closing.reopen(Seen.of(shown.revision)),
      Server.reminders.send(id),
      Server.seating.join(id),
      Server.seating.step_off(id),
      Server.seating.add(id, [bo.id]),
      Server.seating.remove(id, cy.id),
      Server.seating.hand_over(id, bo.id),
      Server.seating.take_over(id),
    ]

    for call in attempts { expect bo.client.send(call) fails e and e.kind is :not_found }
    rewording = Server.topics.reword(id, Edit.of(shown.details, shown.details))
    expect bo.client.send(rewording) fails e and e.kind is :not_found
  })
}

test "mail that was delayed until they'd stepped off tells them only of their tick" {
  play(() => {
    (ann, bo) = (hire("Ann"), hire("Bo"))
    since = checkpoint()
    scenarios.set_peer("smtp", :down)
    id = ann.start("Rota", [bo], is_private: true)
    ann.recap(id, [ann, bo])
    ann.close(id)
    ann.reopen(id)
    bo.step_off(id)
    scenarios.set_peer("smtp", :ok)
    wait(15m)
    expect mail_to("Bo", since)
      == ["A private topic: A recap has you as present. If that's wrong, correct it."]
    expect scenarios.last_as_reply(since.outgoing_calls("MAIL")).contains("/topics/{id}")
  })
}
