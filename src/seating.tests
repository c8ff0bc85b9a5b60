import test_tabs { css }
import server/scenarios
import ./main { play }
import ./office { first_admin, hire, pick }

with scenarios

test "someone who joins or is added after a recap is asked about it too" with test_tabs {
  play(() => {
    (ann, bo, cy) = (hire("Ann"), hire("Bo"), hire("Cy"))
    desks = ann.start("Desks", [])
    ann.recap(desks, [ann])
    bo.client.open_tab("/topics/{desks}").click("This concerns me too")
    expect bo.client.send(Server.seating.join(desks)) fails e and e.message.contains("already")
    expect bo.client.send(Server.seating.add(desks, [cy.id])) fails e and e.kind is :forbidden

    tab = ann.client.open_tab("/topics/{desks}")
    tab.click("Add people")
    pick(tab, "Colleagues", "Cy")
    tab.click("Add them")
    expect tab.is_visible("Waiting for Bo and Cy.")
    expect tab.texts(css(".note > span")) == ["Ann started the topic", "Bo joined", "Ann added Cy"]
  })
}

test "the owner can take someone off only until there's a recap" with test_tabs {
  play(() => {
    (ann, bo, cy, di) = (hire("Ann"), hire("Bo"), hire("Cy"), hire("Di"))
    desks = ann.start("Desks", [bo, cy, di])
    expect bo.take_off(desks, di) fails e and e.kind is :forbidden
    tab = ann.client.open_tab("/topics/{desks}")
    tab.click("Options for Di")
    tab.click("Take them off this topic")
    expect tab.texts(css(".seats strong")) == ["Ann (you)", "Bo", "Cy"]

    // Bo is protected too, since his tick may be wrong.
    ann.recap(desks, [ann, bo])
    for person in [ann, bo, cy] {
      expect ann.take_off(desks, person) fails e and e.kind is :forbidden
    }

    expect ann.thread(desks).removable.is_empty()
  })
}

test "someone steps off once they've had their turn, and the owner once they've handed over"
    with test_tabs {
  play(() => {
    (ann, bo, cy) = (hire("Ann"), hire("Bo"), hire("Cy"))
    pay = ann.start("Pay", [bo, cy], is_private: true)
    ann.recap(pay, [ann, bo])
    expect cy.step_off(pay) fails e and e.message.contains("your turn")
    tab = cy.client.open_tab("/topics/{pay}")
    tab.click("I have nothing to add")
    tab.click("This doesn't concern me")
    tab.click("Step off")
    expect tab.address() == "/"
    expect cy.client.send(Server.seating.join(pay)) fails e and e.kind is :not_found

    expect ann.step_off(pay) fails e and e.message.contains("Hand")
    expect ann.client.send(Server.seating.hand_over(pay, cy.id)) fails e and e.kind is :invalid
    owner_tab = ann.client.open_tab("/topics/{pay}")
    owner_tab.click("Options for Bo")
    owner_tab.click("Make them the owner")
    owner_tab.click("Hand it over")
    expect owner_tab.is_visible("Owned by Bo")
    ann.step_off(pay)

    // She was ticked, so she can still correct that, but she can't let herself back in.
    ann.correct(pay, 1)
    expect ann.client.send(Server.seating.join(pay)) fails e and e.kind is :not_found
  })
}

test "a topic isn't stuck when its owner and someone it waits for have left" with test_tabs {
  play(() => {
    (ann, bo, cy, admin) = (hire("Ann"), hire("Bo"), hire("Cy"), first_admin())
    desks = ann.start("Desks", [bo, cy])
    ann.recap(desks, [ann, bo])
    expect bo.client.send(Server.seating.take_over(desks)) fails e and e.kind is :forbidden
    for leaver in [ann, cy] { admin.disable(leaver) }

    tab = bo.client.open_tab("/topics/{desks}")
    tab.click("Take over as owner")
    expect tab.is_visible("Waiting for Cy.")
    tab.click("Options for Cy")
    tab.click("Take them off this topic")
    expect tab.is_visible("Bo took Cy off the topic")
    bo.close(desks)
  })
}

test "a closed topic offers and allows nothing but reopening, and outlives its owner" {
  play(() => {
    (ann, bo, cy) = (hire("Ann"), hire("Bo"), hire("Cy"))
    desks = ann.start("Desks", [bo])
    ann.close(desks)
    expect ann.thread(desks).allowed == [:correct, :reopen]
      and bo.thread(desks).allowed == [:correct]
    attempts = [
      (copy ann, Server.seating.add(desks, [cy.id])),
      (copy ann, Server.seating.remove(desks, bo.id)),
      (copy ann, Server.seating.hand_over(desks, bo.id)),
      (copy bo, Server.seating.step_off(desks)),
      (copy cy, Server.seating.join(desks)),
    ]
    for (person, call) in attempts {
      expect person.client.send(call) fails e and e.message.contains("has been closed")
    }

    first_admin().disable(ann)
    bo.client.send(Server.seating.take_over(desks))
    expect bo.thread(desks).owner.name == "Bo" and not bo.thread(desks).is_closed
  })
}

test "the screen tells who was added, who stepped off and how the topic changed hands"
    with test_tabs {
  play(() => {
    (ann, bo, cy, dee) = (hire("Ann"), hire("Bo"), hire("Cy"), hire("Dee"))
    desks = ann.start("Desks", [bo])
    ann.client.send(Server.seating.add(desks, [dee.id, cy.id]))
    dee.step_off(desks)
    ann.client.send(Server.seating.hand_over(desks, bo.id))
    tab = cy.client.open_tab("/topics/{desks}")
    expect tab.is_visible("Nobody is waiting for a turn, so Bo can close this.")

    hire("Coco", :coordinator).disable(bo)
    tab.reload()
    tab.click("Take over as owner")
    expect tab.texts(css(".note > span")) == [
      "Ann started the topic",
      "Ann added Dee, Cy",
      "Dee stepped off",
      "Ann handed the topic to Bo",
      "Cy took over as owner",
    ]
    expect tab.texts(css(".seats strong")) == ["Ann", "Bo (has left)", "Cy (you)"]
  })
}
