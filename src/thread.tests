// Scenes on a topic's screen.
import test_tabs { css }
import server/scenarios { becomes_true }
import ./main { play }
import ./office { hire }

with scenarios

test "a topic shows who was there, who missed it and who has responded" with test_tabs {
  play(() => {
    (ann, bo, cy, di, ed) = (hire("Ann"), hire("Bo"), hire("Cy"), hire("Di"), hire("Ed"))
    desks = ann.start("Desks", [di, cy, bo])
    ann.recap(desks, [ed, ann])
    cy.add_nothing(desks)
    tab = bo.client.open_tab("/topics/{desks}")
    expect tab.is_visible("What was said at lunch") and tab.is_visible("We chose the window.")
    expect tab.texts(css(".present .name")) == ["Ann", "Ed"]
    expect tab.texts(css(".absent .name")) == ["Bo", "Cy", "Di"]
    expect tab.has_text(css(".heard"), "2 of 4 heard") and tab.is_visible("It's your turn.")
    expect not tab.is_visible("I wasn't there")

    tab.type("Your reply", " ")
    tab.click("Reply")
    expect tab.is_visible("Write something, in up to 5,000 characters.")
    tab.type("Your reply", "It's cold there.")
    tab.click("Reply")
    expect tab.texts(css(".reply .words")) == ["It's cold there."] and tab.value("Your reply") == ""
    expect tab.texts(css(".seats strong")) == ["Ann", "Bo (you)", "Cy", "Di"]
    expect tab.texts(css(".seats small"))
      == ["Was there", "Replied", "Nothing to add", "Yet to respond"]
    expect tab.has_text(css(".heard"), "3 of 4 heard") and not tab.is_visible("It's your turn.")
  })
}

test "someone who was wrongly ticked corrects that, and takes their turn" with test_tabs {
  play(() => {
    (ann, bo) = (hire("Ann"), hire("Bo"))
    desks = ann.start("Desks", [bo])
    ann.recap(desks, [ann, bo])
    tab = bo.client.open_tab("/topics/{desks}")
    expect not tab.is_visible("I have nothing to add")
    tab.click("I wasn't there")
    tab.click("Correct the recap")
    expect tab.texts(css(".absent .name")) == ["Bo"] and ann.awaited(desks) == ["Bo"]
    tab.click("I have nothing to add")
    expect tab.texts(css(".note > span")) == [
      "Ann started the topic",
      "Bo wasn't there at lunch on Mar 1, 2027",
      "Bo has nothing to add",
    ]
  })
}

test "a recap that arrives while someone is typing stops their reply once" with test_tabs {
  play(() => {
    (ann, bo) = (hire("Ann"), hire("Bo"))
    desks = ann.start("Desks", [bo])
    ann.recap(desks, [ann])
    tab = bo.client.open_tab("/topics/{desks}")
    tab.type("Your reply", "Fine by me.")
    ann.recap(desks, [ann])
    expect becomes_true(15s, () => tab.count(css(".recap")) == 2)
    expect tab.has_text(css(".your-turn"), "You missed 2 conversations")
    tab.click("Reply")
    expect tab.has_text(css("body"), "has changed since") and ann.awaited(desks) == ["Bo"]
    tab.click("Reply")
    expect tab.texts(css(".reply .words")) == ["Fine by me."]

    ann.recap(desks, [ann])
    tab.reload()
    expect tab.is_visible("1 conversation") and tab.count(css(".unanswered")) == 1
  })
}

test "a topic that waits for the reader says so, and a recap says when it was written up"
    with test_tabs {
  play(() => {
    (ann, bo, cy) = (hire("Ann"), hire("Bo"), hire("Cy"))
    desks = ann.start("Desks", [bo, cy])
    ann.recap(desks, [ann])
    tab = cy.client.open_tab("/topics/{desks}")
    expect tab.is_visible("Waiting for you and Bo.")
    expect tab.texts(css(".recap hgroup p")) == ["Mar 1, 2027 · written up by Ann · now"]

    bo.add_nothing(desks)
    cy.add_leave(1, 12)
    tab.visit("/")
    expect tab.texts(css(".shelf .stage")) == ["Waiting for you (Away until Mar 12, 2027)"]
  })
}
