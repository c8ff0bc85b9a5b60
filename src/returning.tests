// Scenes in which an account is disabled, and then enabled again.
import calls { Seen }
import test_tabs { css }
import server/scenarios { checkpoint, wait }
import ./board
import ./closing
import ./grid
import ./main { play }
import ./office { hire, mail_to, race }
import ./people
import ./seating
import ./team
import ./topics

with scenarios

const your_turn = "You missed a conversation. Reply, or say you have nothing to add."
const reopened = "This topic has been reopened."

test "someone who was taken off while disabled gets their turn back" with test_tabs {
  play(() => {
    var cy = hire("Cy")
    coco = hire("Coco", :coordinator)
    desks = coco.start("Desks", [cy])
    coco.recap(desks, [coco])
    coco.disable(cy)
    coco.take_off(desks, cy)
    coco.close(desks)
    wait(1m)
    since = checkpoint()
    coco.enable(edit cy, "Cy")

    expect not coco.thread(desks).is_closed and coco.awaited(desks) == ["Cy"]
    expect cy.client.send(Server.board.duties()).to_answer.map(card => card.id) == [desks]
    expect mail_to("Cy", since).sorted() == ["Desks: {reopened}", "Desks: {your_turn}"]
    expect mail_to("Coco", since).is_empty()
    expect coco.close(desks) fails e and e.message.contains("still waiting for Cy")

    tab = cy.client.open_tab("/topics/{desks}")
    expect tab.texts(css(".note > span")) == [
      "Coco started the topic",
      "Coco took Cy off the topic",
      "Coco enabled Cy's account, which put them back on the topic",
      "Coco reopened the topic",
    ]

    tab.click("I have nothing to add")
    coco.close(desks)
  })
}

test "they're put back on a private topic, of which whoever enables them learns nothing" {
  play(() => {
    var cy = hire("Cy")
    (ann, coco) = (hire("Ann"), hire("Coco", :coordinator))
    pay = ann.start("Salaries", [cy], is_private: true)
    ann.recap(pay, [ann])
    coco.disable(cy)
    ann.take_off(pay, cy)
    ann.close(pay)
    wait(1m)
    since = checkpoint()
    coco.enable(edit cy, "Cy")

    shown = cy.thread(pay)
    expect not shown.is_closed and shown.is_my_turn and shown.details.title == "Salaries"
    expect shown.posts.size == ann.thread(pay).posts.size
    expect mail_to("Ann", since) == ["A private topic: {reopened}"]
    expect mail_to("Cy", since).sorted()
      == ["A private topic: {reopened}", "A private topic: {your_turn}"]
    expect since.outgoing_calls("MAIL").all(mail => not mail.header("subject").contains("Salaries"))
    expect mail_to("Coco", since).is_empty()
    expect coco.thread(pay) fails e and e.kind is :not_found
  })
}

test "a closed topic opens again just if they're owed a turn, counting recaps posted meanwhile" {
  has_second_recap = each(false, true)
  play(() => {
    var cy = hire("Cy")
    coco = hire("Coco", :coordinator)
    desks = coco.start("Desks", [cy])
    coco.recap(desks, [coco])
    cy.add_nothing(desks)
    coco.disable(cy)
    coco.take_off(desks, cy)
    if has_second_recap { coco.recap(desks, [coco]) }
    coco.close(desks)
    coco.enable(edit cy, "Cy")

    shown = cy.thread(desks)
    expect shown.seats.map(seat => seat.person.name) == ["Coco", "Cy"]
    expect shown.is_closed != has_second_recap and shown.is_my_turn == has_second_recap
    rows = coco.client.send(Server.grid.get(:all_time)).rows
    expect rows.map(row => (row.name, row.total.missed, row.total.out_of))[1] == ("Cy", 1, 1)
  })
}

test "nobody is put back on a topic that they stepped off, or left before its first recap" {
  play(() => {
    var cy = hire("Cy")
    (ann, coco) = (hire("Ann"), hire("Coco", :coordinator))
    (desks, plants) = (ann.start("Desks", [cy]), ann.start("Plants", [cy]))
    ann.recap(desks, [ann, cy])
    cy.step_off(desks)
    ann.take_off(plants, cy)
    ann.recap(plants, [ann])
    before = [ann.thread(desks), ann.thread(plants)]
    coco.disable(cy)
    coco.enable(edit cy, "Cy")
    expect [ann.thread(desks), ann.thread(plants)] == before
  })
}

test "an owner is put back on each topic that was taken over, which stays with its new owner" {
  play(() => {
    var ann = hire("Ann")
    coco = hire("Coco", :coordinator)
    ids = [ann.start("Desks", [coco]), ann.start("Pay", [coco], is_private: true)]
    coco.disable(ann)
    for id in ids {
      coco.recap(id, [coco])
      coco.client.send(Server.seating.take_over(id))
      coco.take_off(id, ann)
    }

    coco.enable(edit ann, "Ann")
    for id in ids {
      expect ann.thread(id).owner.name == "Coco" and ann.awaited(id) == ["Ann"]
    }
  })
}

test "when enabling races a close, the topic is left open and waiting for them" {
  play(() => {
    (ann, cy, coco) = (hire("Ann"), hire("Cy"), hire("Coco", :coordinator))
    desks = ann.start("Desks", [cy])
    ann.recap(desks, [ann])
    coco.disable(cy)
    ann.take_off(desks, cy)
    close = Server.closing.close(Seen.of(ann.thread(desks).revision), "The window.")
    enable = Server.people.set_disabled(cy.id, false)
    racers = [(copy ann, close), (copy coco, copy enable), (coco, enable)]
    race(racers, statuses => {
      expect statuses[0] is 200 | 400 and statuses[1..] == [200, 200]
      expect not ann.thread(desks).is_closed and ann.awaited(desks) == ["Cy"]
    })
  })
}

test "someone who is enabled again gets none of the mail that they missed" {
  play(() => {
    var cy = hire("Cy")
    coco = hire("Coco", :coordinator)
    desks = coco.start("Desks", [cy])
    wait(1m)
    since = checkpoint()
    coco.disable(cy)
    coco.recap(desks, [coco, cy])
    wait(1m)
    coco.enable(edit cy, "Cy")
    coco.close(desks)
    expect mail_to("Cy", since) == ["Desks: This topic has been closed, with a decision."]
  })
}

test "a second invitation makes a new colleague, who is on none of the first one's topics" {
  play(() => {
    coco = hire("Coco", :coordinator)
    invitation = Server.people.invite("Cy", "cy@example.com", :member)
    coco.client.send(invitation)
    first = copy coco.client.send(Server.team.everyone())[2].id
    desks = coco.client.send(Server.topics.start("Desks", "", [first], false))
    coco.client.send(Server.people.withdraw(first))
    coco.client.send(invitation)

    second = copy coco.client.send(Server.team.everyone())[2]
    expect second.name == "Cy" and second.id != first
    expect coco.thread(desks).seats.map(seat => seat.person.id) == [coco.id, first]
  })
}
