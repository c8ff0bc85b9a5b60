// Scenes in which people enter their leave.
import tasks
import test_tabs { css }
import server/scenarios { kill, start }
import ./account { signed_in }
import ./main { play }
import ./office { hire, in_march }

with scenarios

test "someone adds, changes and removes their leave on their account's page" with test_tabs {
  play(() => {
    tab = hire("Cy").client.open_tab("/account")
    expect tab.is_visible("You haven't entered any leave.")
    for (first, last) in [("2027-03-20", "2027-03-22"), ("2026-12-24", "2026-12-24")] {
      tab.type("First day", first)
      tab.type("Last day", last)
      tab.click("Add leave")
    }

    expect tab.texts(css(".spell")) == ["Dec 24, 2026", "Mar 20, 2027 to Mar 22, 2027"]
    tab.type("First day", "2027-03-20")
    tab.type("Last day", "2027-03-19")
    tab.click("Add leave")
    expect tab.is_visible("Leave can't end before it starts.")

    tab.click("Change Dec 24, 2026")
    tab.type("Through", "2027-03-20")
    tab.click("Save leave")
    expect tab.is_visible("That overlaps other leave of yours.")
    tab.type("Through", "2027-01-02")
    tab.click("Save leave")
    expect not tab.is_visible("Save leave")
    tab.click("Remove Mar 20, 2027 to Mar 22, 2027")
    tab.click("Remove it")
    expect tab.texts(css(".spell")) == ["Dec 24, 2026 to Jan 2, 2027"]
  })
}

test "a spell may touch another, but can't overlap one or end before it starts" {
  play(() => {
    (bo, cy) = (hire("Bo"), hire("Cy"))
    cy.add_leave(6, 12)
    cy.add_leave(1, 5)
    bo.add_leave(1, 22)
    for (first, last) in [(12, 14), (7, 7), (1, 31)] {
      expect cy.add_leave(first, last) fails e and e.message.contains("overlaps")
    }

    expect cy.change_leave(1, 6) fails e and e.message.contains("overlaps")
    expect cy.add_leave(20, 19) fails e and e.message.contains("before it starts")
    expect cy.change_leave(3, 2) fails e and e.message.contains("before it starts")
    kill()
    start([])
    expect cy.spells().map(spell => spell.days) == [in_march(1, 5), in_march(6, 12)]
  })
}

test "nobody else can add, change or remove a spell, whatever their role" {
  play(() => {
    cy = hire("Cy")
    cy.add_leave(1, 5)
    spell = copy cy.spells()[0]
    for other in [hire("Ann").client, hire("Coco", :coordinator).client, signed_in("admin")] {
      other.send(Server.leave.add(spell.days))
      change = Server.leave.change(spell.id, Edit.of(spell.days, in_march(1, 9)))
      expect other.send(change) fails e and e.kind is :not_found
      expect other.send(Server.leave.remove(Seen.of(spell))) fails e and e.kind is :not_found
    }

    expect cy.spells() == [spell]
  })
}

test "a screen that's behind can't change or remove a spell" {
  play(() => {
    cy = hire("Cy")
    cy.add_leave(1, 5)
    shown = copy cy.spells()[0]
    cy.change_leave(1, 9)
    change = Server.leave.change(shown.id, Edit.of(shown.days, in_march(2, 5)))
    expect cy.client.send(change) fails e and e.message.contains("has changed since")
    expect cy.client.send(Server.leave.remove(Seen.of(shown))) fails e
      and e.message.contains("has changed since")
    expect cy.spells().map(spell => spell.days) == [in_march(1, 9)]
  })
}

test "of three overlapping spells that are sent together, one is saved" {
  play(() => {
    cy = hire("Cy")
    simulate(only: [], () => {
      statuses =
        tasks.map_index(3, i => cy.client.post_call(Server.leave.add(in_march(1 + i, 9))).status())
      expect statuses.sorted() == [200, 400, 400] and cy.spells().size == 1
    })
  })
}
