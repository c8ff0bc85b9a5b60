import test_tabs { css }
import server/scenarios { becomes_true }
import ./main { play }
import ./office { hire, lunch, race }
import ./recaps
import ./responses

with scenarios

test "the owner closes a topic once everyone has responded, and can reopen it" with test_tabs {
  play(() => {
    (ann, bo, cy) = (hire("Ann"), hire("Bo"), hire("Cy"))
    desks = ann.start("Desks", [bo, cy])
    ann.recap(desks, [ann])
    tab = ann.client.open_tab("/topics/{desks}")
    expect tab.is_visible("Waiting for Bo and Cy.") and not tab.is_visible("Close the topic")
    bo.reply(desks, "Good.")
    expect ann.close(desks) fails e
      and e.message == "This can't close yet. It's still waiting for Cy."

    cy.add_nothing(desks)
    tab.reload()
    tab.click("Close the topic")
    tab.type("What was decided?", "The window it is.")
    tab.click("Record it and close")
    expect tab.texts(css(".decision .words")) == ["The window it is."]
    expect not tab.is_visible("Post a recap") and not tab.is_visible("Reply")
    expect bo.reply(desks, "Wait!") fails e and e.message.contains("has been closed")
    expect bo.recap(desks, [bo]) fails e and e.message.contains("has been closed")
    expect bo.reopen(desks) fails e and e.kind is :forbidden

    tab.click("Reopen")
    bo.reply(desks, "Wait!")
  })
}

test "only the owner closes a topic, and they need a turn too if they were away" {
  play(() => {
    (ann, bo, boss) = (hire("Ann"), hire("Bo"), hire("Boss", :admin))
    desks = ann.start("Desks", [bo])
    expect bo.close(desks) fails e and e.kind is :forbidden
    expect boss.close(desks) fails e and e.kind is :forbidden
    bo.recap(desks, [bo])
    expect ann.close(desks) fails e and e.message.contains("waiting for you")
  })
}

test "a recap that's posted while Close is on its way keeps the topic open" with test_tabs {
  play(() => {
    (ann, bo, cy) = (hire("Ann"), hire("Bo"), hire("Cy"))
    desks = ann.start("Desks", [bo, cy])
    ann.recap(desks, [ann, bo])
    cy.add_nothing(desks)
    tab = ann.client.open_tab("/topics/{desks}")
    tab.click("Close the topic")
    tab.type("What was decided?", "The window.")
    tab.set_network(:late_request(2s))
    tab.click("Record it and close")
    bo.recap(desks, [ann, bo])
    expect becomes_true(
      10s,
      () => tab.is_visible("This can't close yet. It's still waiting for Cy."),
    )
    expect not ann.thread(desks).is_closed and tab.value("What was decided?") == "The window."
  })
}

test "a topic isn't closed over a reply that its owner hasn't seen" with test_tabs {
  play(() => {
    (ann, bo) = (hire("Ann"), hire("Bo"))
    desks = ann.start("Desks", [bo])
    (behind, tab) = (Seen.of(ann.thread(desks).revision), ann.client.open_tab("/topics/{desks}"))
    tab.click("Close the topic")
    tab.type("What was decided?", "The window.")
    bo.reply(desks, "Not the window!")
    expect ann.client.send(Server.closing.close(behind, "The window.")) fails e
      and e.message.contains("Something new")

    expect becomes_true(15s, () => tab.count(css(".reply")) == 1)
    tab.click("Record it and close")
    expect tab.has_text(css("body"), "has changed since") and not ann.thread(desks).is_closed
  })
}

test "correcting a tick reopens a closed topic, but only if that person is owed a turn" {
  play(() => {
    (ann, bo, cy) = (hire("Ann"), hire("Bo"), hire("Cy"))
    desks = ann.start("Desks", [bo, cy])
    ann.recap(desks, [ann, bo, cy])
    bo.reply(desks, "Good.")
    ann.close(desks)
    bo.correct(desks, 1)
    expect ann.thread(desks).is_closed
    cy.correct(desks, 1)
    expect not ann.thread(desks).is_closed and ann.awaited(desks) == ["Cy"]
  })
}

test "when a close, a recap and a response race, the recap is either refused or waited for" {
  play(() => {
    (ann, bo, cy) = (hire("Ann"), hire("Bo"), hire("Cy"))
    desks = ann.start("Desks", [bo, cy])
    close = Server.closing.close(Seen.of(ann.thread(desks).revision), "The window.")
    reply = Server.responses.reply(Seen.of(cy.thread(desks).prompt), "Good.")
    racers = [
      (copy ann, close),
      (copy bo, Server.recaps.post(desks, lunch([ann, bo]))),
      (cy, reply),
    ]
    race(racers, statuses => {
      (was_closed, was_recapped) = (statuses[0] == 200, statuses[1] == 200)
      expect was_closed != was_recapped and ann.thread(desks).is_closed == was_closed
      expect ann.awaited(desks).has("Cy") == was_recapped
    })
  })
}

test "when a correction races a close, it's saved, and the topic is left waiting" {
  play(() => {
    (ann, bo) = (hire("Ann"), hire("Bo"))
    desks = ann.start("Desks", [bo])
    ann.recap(desks, [ann, bo])
    close = Server.closing.close(Seen.of(ann.thread(desks).revision), "The window.")
    racers = [(copy ann, close), (bo, Server.recaps.correct(desks, 1))]
    race(racers, statuses => {
      expect statuses[0] < 500 and statuses[1] == 200
      expect not ann.thread(desks).is_closed and ann.awaited(desks) == ["Bo"]
    })
  })
}
