// Scenes in which people enter their leave, and others see it.
import test_tabs { css }
import server/scenarios { kill, move_clock, start }
import ./account { signed_in }
import ./main { play }
import ./office { concerns, hire, in_march, march, on_day, race, skip_to }
import ./seating

with scenarios

test "someone adds, changes and removes their leave on their account's page" with test_tabs {
  play(() => {
    tab = hire("Cy").client.open_tab("/account")
    expect tab.is_visible("You haven't entered any leave.")
    for (first, last) in [("2027-03-20", "2027-03-22"), ("2026-12-24", "2026-12-24")] {
      tab.type("First day", first)
      tab.type("Last day", last)
      tab.click("Add leave")
    }

    expect tab.texts(css(".spell")) == ["Dec 24, 2026", "Mar 20, 2027 to Mar 22, 2027"]
    tab.type("First day", "2027-03-20")
    tab.type("Last day", "2027-03-19")
    tab.click("Add leave")
    expect tab.is_visible("Leave can't end before it starts.")

    tab.click("Change Dec 24, 2026")
    tab.type("Through", "2027-03-20")
    tab.click("Save leave")
    expect tab.is_visible("That overlaps other leave of yours.")
    tab.type("Through", "2027-01-02")
    tab.click("Save leave")
    expect not tab.is_visible("Save leave")
    tab.click("Remove Mar 20, 2027 to Mar 22, 2027")
    tab.click("Remove it")
    expect tab.texts(css(".spell")) == ["Dec 24, 2026 to Jan 2, 2027"]
  })
}

test "a spell may touch another, but can't overlap one or end before it starts" {
  play(() => {
    (bo, cy) = (hire("Bo"), hire("Cy"))
    cy.add_leave(6, 12)
    cy.add_leave(1, 5)
    bo.add_leave(1, 22)
    for (first, last) in [(12, 14), (7, 7), (1, 31)] {
      expect cy.add_leave(first, last) fails e and e.message.contains("overlaps")
    }

    expect cy.change_leave(1, 6) fails e and e.message.contains("overlaps")
    expect cy.add_leave(20, 19) fails e and e.message.contains("before it starts")
    expect cy.change_leave(3, 2) fails e and e.message.contains("before it starts")
    kill()
    start([])
    expect cy.spells().map(spell => spell.days) == [in_march(1, 5), in_march(6, 12)]
  })
}

test "nobody else can add, change or remove a spell, whatever their role" {
  play(() => {
    cy = hire("Cy")
    cy.add_leave(1, 5)
    spell = copy cy.spells()[0]
    for other in [hire("Ann").client, hire("Coco", :coordinator).client, signed_in("admin")] {
      other.send(Server.leave.add(spell.days))
      change = Server.leave.change(spell.id, Edit.of(spell.days, in_march(1, 9)))
      expect other.send(change) fails e and e.kind is :not_found
      expect other.send(Server.leave.remove(Seen.of(spell))) fails e and e.kind is :not_found
    }

    expect cy.spells() == [spell]
  })
}

test "a screen that's behind can't change or remove a spell" {
  play(() => {
    cy = hire("Cy")
    cy.add_leave(1, 5)
    shown = copy cy.spells()[0]
    cy.change_leave(1, 9)
    change = Server.leave.change(shown.id, Edit.of(shown.days, in_march(2, 5)))
    expect cy.client.send(change) fails e and e.message.contains("has changed since")
    expect cy.client.send(Server.leave.remove(Seen.of(shown))) fails e
      and e.message.contains("has changed since")
    expect cy.spells().map(spell => spell.days) == [in_march(1, 9)]
  })
}

test "of three overlapping spells that are sent together, one is saved" {
  play(() => {
    cy = hire("Cy")
    racers = [1, 2, 3].map(first => (copy cy, Server.leave.add(in_march(first, 9))))
    race(racers, statuses => {
      expect statuses.sorted() == [200, 400, 400] and cy.spells().size == 1
    })
  })
}

test "others see when an unbroken run of leave ends, and no other date" with test_tabs {
  play(() => {
    (ann, bo, cy) = (hire("Ann"), hire("Bo"), hire("Cy"))
    for (first, last) in [(1, 5), (6, 12), (14, 15)] { cy.add_leave(first, last) }
    bo.add_leave(20, 22)
    desks = ann.start("Desks", [bo, cy])
    ann.recap(desks, [ann])
    kill()
    start([])

    cy_away = "Cy (Away until Mar 12, 2027)"
    tab = ann.client.open_tab("/")
    expect tab.texts(css(".stage")) == ["Waiting for Bo and {cy_away}"]
    expect tab.attribute(css(".chair", text: "C"), "data-tip") == "{cy_away}: Yet to respond"
    tab.click("Desks")
    expect tab.is_visible("Waiting for Bo and {cy_away}.")
    expect tab.texts(css(".seats small"))
      == ["Was there", "Yet to respond", "Yet to respond", "Away until Mar 12, 2027"]
    tab.click("Post a recap")
    expect tab.texts(css(".ticks .away")) == ["Away until Mar 12, 2027"]
    expect not tab.is_checked("{cy_away} was there")

    tab.visit("/new")
    tab.type(concerns, "Cy")
    expect tab.texts(css("[role=option]")) == [cy_away]
    tab.click(css("[role=option]"))
    expect tab.has_text(css(".chip"), cy_away)

    tab.visit("/account")
    expect tab.received_text().contains("2027-03-12")
    for day in [5, 6, 14, 15, 20, 22] { expect not tab.received_text().contains("{march(day)}") }
  })
}

test "a crowded card names those it's waiting for who are away" with test_tabs {
  play(() => {
    (ann, bo, cy, di) = (hire("Ann"), hire("Bo"), hire("Cy"), hire("Di"))
    ann.recap(ann.start("Desks", [bo, cy, di]), [ann])
    ann.add_leave(1, 2)
    cy.add_leave(1, 12)
    expect ann.client.open_tab("/").texts(css(".stage"))
      == ["Waiting for 3 people, including Cy (Away until Mar 12, 2027)"]
  })
}

test "someone is away from the start of their first day in UTC to the end of their last" {
  play(() => {
    (ann, cy) = (hire("Ann"), hire("Cy"))
    desks = ann.start("Desks", [cy])
    cy.add_leave(2, 3)
    move_clock(14h + 50m)
    expect ann.sees_away(desks).is_empty()
    move_clock(10m)
    expect ann.sees_away(desks) == [("Cy", march(3))]
    move_clock(47h + 50m)
    expect ann.sees_away(desks) == [("Cy", march(3))]
    move_clock(10m)
    expect ann.sees_away(desks).is_empty()

    forever = Days { first: march(4), last: on_day("9999-12-31") }
    cy.client.send(Server.leave.add(forever))
    expect ann.sees_away(desks) == [("Cy", forever.last)]
  })
}

test "leave ends no turn, frees no seat or topic, and stops none of their calls" {
  play(() => {
    (ann, cy) = (hire("Ann"), hire("Cy"))
    (desks, rota) = (ann.start("Desks", [cy]), cy.start("Rota", [ann]))
    ann.recap(desks, [ann])
    cy.add_leave(1, 12)
    skip_to(3)
    expect ann.close(desks) fails e and e.message.contains("still waiting for Cy")
    expect ann.take_off(desks, cy) fails e and e.kind is :forbidden
    expect ann.client.send(Server.seating.take_over(rota)) fails e and e.kind is :forbidden

    cy.reply(desks, "From the beach.")
    cy.recap(rota, [ann, cy])
    cy.close(rota)
    ann.close(desks)
  })
}
