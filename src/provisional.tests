// Scenes in which an owner goes ahead for now.
import test_tabs { css }
import server/scenarios { checkpoint, wait }
import ./board
import ./leave
import ./main { play }
import ./office { Actor, hire, lunch, mail_to, march, race, skip_to }
import ./recaps
import ./thread

with scenarios

fn is_going_ahead(reader: Actor) -> Bool {
  reader.client.send(Server.board.list(:open, "", 1)).cards[0].is_going_ahead
}

// Returns Ann, Bo, Cy, and her topic, which waits only for Cy. He's away from 1 to 12 March.
fn stalled_desks() -> (Actor, Actor, Actor, Text) {
  (ann, bo, cy) = (hire("Ann"), hire("Bo"), hire("Cy"))
  cy.add_leave(1, 12)
  desks = ann.start("Desks", [bo, cy])
  ann.recap(desks, [ann])
  expect ann.go_ahead(desks) fails e and e.message.contains("isn't away")
  bo.add_nothing(desks)
  (ann, bo, cy, desks)
}

test "an owner goes ahead for now, and the topic closes only once it has heard everyone"
    with test_tabs {
  play(() => {
    (ann, bo, cy, desks) = stalled_desks()
    skip_to(3)
    expect bo.go_ahead(desks) fails e and e.kind is :forbidden
    expect not bo.thread(desks).may_go_ahead and not is_going_ahead(bo)

    (since, tab) = (checkpoint(), ann.client.open_tab("/topics/{desks}"))
    tab.click("Go ahead for now")
    tab.type("What will you do for now?", "Try the mezzanine")
    tab.click("Record it and go ahead")
    expect tab.texts(css(".going-ahead .words")) == ["Try the mezzanine"]
    expect not ann.thread(desks).is_closed and ann.awaited(desks) == ["Cy"]
    expect ann.close(desks) fails e and e.message.contains("still waiting for Cy")
    expect mail_to("Bo", since) == ["Desks: This topic has a provisional decision, and stays open."]
    expect mail_to("Ann", since).is_empty() and bo.titles(search: "mezzanine") == ["Desks"]

    skip_to(13)
    expect ann.sees_away(desks).is_empty()
    expect ann.go_ahead(desks) fails e and e.message.contains("isn't away")
    tab.visit("/")
    expect tab.is_visible("Going ahead for now")
    cy.reply(desks, "Fine.")
    expect ann.go_ahead(desks) fails e and e.message.contains("isn't waiting for anyone")
    expect is_going_ahead(bo) and ann.client.send(Server.board.duties()).to_close.size == 1

    ann.close(desks)
    tab.visit("/topics/{desks}")
    expect tab.texts(css(".timeline .provisional .words")) == ["Try the mezzanine"]
    expect tab.texts(css(".decision .words")) == ["The window it is."]
    expect not tab.is_visible("Going ahead for now")
    expect ann.go_ahead(desks) fails e and e.message.contains("has been closed")
    ann.reopen(desks)
    expect not is_going_ahead(bo)
  })
}

test "a recap ends a provisional decision, and the next needs a screen that showed it"
    with test_tabs {
  play(() => {
    (ann, bo, cy, desks) = stalled_desks()
    skip_to(3)
    ann.go_ahead(desks)
    behind = Seen.of(ann.thread(desks).revision)
    skip_to(4)
    bo.recap(desks, [ann, bo], "2027-03-04")
    expect not is_going_ahead(bo) and ann.thread(desks).going_ahead is none
    expect ann.client.send(Server.provisional.post(behind, "Try the loft")) fails e
      and e.message.contains("Something new")

    ann.go_ahead(desks, "Try the loft")
    ann.go_ahead(desks, "Try the roof")
    tab = cy.client.open_tab("/topics/{desks}")
    expect tab.texts(css(".going-ahead .words")) == ["Try the roof"]
    expect tab.texts(css(".timeline .provisional .words"))
      == ["Try the mezzanine", "Try the loft", "Try the roof"]
    tab.click("I have nothing to add")
    ann.close(desks)
  })
}

test "an owner can't go ahead while it's their own turn, even if they're away" {
  play(() => {
    (ann, bo, _, desks) = stalled_desks()
    ann.add_leave(1, 12)
    bo.recap(desks, [bo])
    expect ann.go_ahead(desks) fails e and e.message.contains("your own turn")
    ann.add_nothing(desks)
    ann.go_ahead(desks)
  })
}

test "a provisional decision is as private as its topic" {
  play(() => {
    (ann, bo, cy, coco) = (hire("Ann"), hire("Bo"), hire("Cy"), hire("Coco", :coordinator))
    cy.add_leave(1, 12)
    pay = ann.start("Pay", [bo, cy], is_private: true)
    ann.recap(pay, [ann, bo])
    bo.step_off(pay)
    wait(1m)
    (since, before) = (checkpoint(), bo.client.send(Server.thread.get(pay)))
    ann.go_ahead(pay, "zebra")

    expect before is :excerpt(recaps) and recaps.size == 1
    expect bo.client.send(Server.thread.get(pay)) == before and mail_to("Bo", since).is_empty()
    expect bo.titles(search: "zebra").is_empty() and coco.titles(search: "zebra").is_empty()
    expect cy.titles(search: "zebra") == ["Pay"] and since.places_reached("zebra").is_empty()
  })
}

test "someone who is disabled isn't away, whatever leave they entered" {
  play(() => {
    (ann, _, cy, desks) = stalled_desks()
    expect ann.sees_away(desks) == [("Cy", march(12))]
    hire("Coco", :coordinator).disable(cy)
    expect ann.sees_away(desks).is_empty()
    expect ann.go_ahead(desks) fails e and e.message.contains("isn't away")
  })
}

test "when a provisional decision races a recap and a return, it's never saved behind the recap" {
  play(() => {
    (ann, bo, cy, desks) = stalled_desks()
    racers = [
      (copy ann, Server.provisional.post(Seen.of(ann.thread(desks).revision), "The loft.")),
      (copy bo, Server.recaps.post(desks, lunch([ann]))),
      (copy cy, Server.leave.remove(Seen.of(cy.spells()[0]))),
    ]
    race(racers, statuses => {
      expect statuses[0] is 200 | 400 and statuses[1..] == [200, 200]
      shown = ann.thread(desks)
      expect (shown.posts[3].happening is :provisional(_)) == (statuses[0] == 200)
      expect shown.going_ahead is none and ann.awaited(desks) == ["Bo", "Cy"]
    })
  })
}

test "each dialog keeps its own words when it's canceled, until they're recorded" with test_tabs {
  play(() => {
    (ann, _, cy, desks) = stalled_desks()
    (for_now, decided) = ("What will you do for now?", "What was decided?")
    tab = ann.client.open_tab("/topics/{desks}")
    tab.click("Go ahead for now")
    tab.type(for_now, "Try the loft")
    tab.click("Cancel")
    tab.click("Go ahead for now")
    expect tab.value(for_now) == "Try the loft"
    tab.click("Cancel")

    cy.add_nothing(desks)
    wait(5s)
    tab.click("Close the topic")
    expect tab.value(decided) == ""
    tab.type(decided, "The window")
    tab.click("Cancel")
    tab.click("Close the topic")
    expect tab.value(decided) == "The window"

    // Cy's response came while her screen was open, so her first press is stopped.
    tab.click("Record it and close")
    expect tab.has_text(css("body"), "has changed since") and not ann.thread(desks).is_closed
    tab.click("Record it and close")
    expect tab.texts(css(".decision .words")) == ["The window"] and ann.thread(desks).is_closed
    tab.click("Reopen")
    tab.click("Close the topic")
    expect tab.value(decided) == ""
  })
}
