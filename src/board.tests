import test_tabs { css }
import server/scenarios { becomes_true, wait }
import ./main { play }
import ./office { hire }

with scenarios

test "the board shows where each topic stands, and what's waiting for the reader" with test_tabs {
  play(() => {
    (ann, bo, cy) = (hire("Ann"), hire("Bo"), hire("Cy"))
    tab = bo.client.open_tab("/")
    expect tab.has_text(css(".shelf"), "Nothing is open.")
    expect tab.is_visible("You're caught up on everything you missed.")

    (desks, rota, logo) =
      (ann.start("Desks", [bo, cy]), bo.start("Rota", [cy]), bo.start("Logo", []))
    _ = (cy.start("Plants", []), ann.start("Pay", [cy], is_private: true))
    bo.close(logo)
    wait(1m)
    bo.recap(rota, [bo])
    cy.reply(rota, "Not Fridays.")
    wait(1m)
    ann.recap(desks, [ann, bo])
    ann.recap(desks, [ann, cy])

    expect becomes_true(15s, () => tab.is_visible("1 topic is waiting to hear from you."))
    expect tab.texts(css(".to-answer a")) == ["Desks"] and tab.texts(css(".to-close a")) == ["Rota"]
    expect tab.texts(css(".turn-count")) == ["1"]
    expect tab.texts(css(".shelf a")) == ["Desks", "Rota", "Plants"]
    expect tab.texts(css(".shelf .stage"))
      == ["Waiting for you and Cy", "Everyone heard", "No recap yet"]
    expect tab.has_text(css(".to-answer"), "Ann · 2 recaps · 0 replies")
    expect tab.has_text(css(".to-close"), "Bo · 1 recap · 1 reply")
    expect tab.count(css(".to-answer .chair")) == 3 and tab.count(css(".to-answer .awaited")) == 2
    expect cy.client.send(Server.board.duties()).to_close.is_empty()

    tab.click("Concerning you")
    expect tab.texts(css(".shelf a")) == ["Desks", "Rota"]
    tab.click("Closed")
    expect tab.texts(css(".shelf a")) == ["Logo"]
  })
}

test "a search finds words anywhere in the topics that the reader may see" with test_tabs {
  play(() => {
    (ann, bo) = (hire("Ann"), hire("Bo"))
    _ = ann.start("Rota", [])
    ann.reply(ann.start("Desks", []), "Near the café.")
    ann.reply(ann.start("Desks for the board", [], is_private: true), "Near the café.")
    tab = bo.client.open_tab("/")
    tab.type("Search", "CAFE desks")
    expect becomes_true(5s, () => tab.texts(css(".shelf a")) == ["Desks"])
    tab.type("Search", "cafe rota")
    expect becomes_true(5s, () => tab.is_visible("No topic in this tab has those words."))
  })
}

test "only the first 200 bytes of a search count" {
  play(() => {
    ann = hire("Ann")
    _ = ann.start("Desks", [])
    expect ann.titles(search: "{"desks ".repeat(33)}zebra").is_empty()
    expect ann.titles(search: "{"desks ".repeat(34)}zebra") == ["Desks"]
  })
}

test "the second page starts where the first one ends" with test_tabs {
  play(() => {
    ann = hire("Ann")
    for number in 1..=22 { _ = ann.start("Topic {number}", []) }
    first = ann.client.open_tab("/?page=0").texts(css(".shelf a"))
    expect first.size == 20 and first[19] == "Topic 3"
    expect ann.client.open_tab("/?page=99").texts(css(".shelf a")) == ["Topic 2", "Topic 1"]
  })
}

test "a crowded topic counts those it's waiting for, and draws them first" with test_tabs {
  play(() => {
    team = ["Ann", "Bo", "Cy", "Di", "Ed", "Flo", "Gus", "Hal"].map(name => hire(name))
    team[0].recap(team[0].start("Desks", team), team[..5])
    tab = team[0].client.open_tab("/")
    expect tab.is_visible("Waiting for 3 people") and tab.is_visible("+2")
    expect tab.count(css(".chair")) == 6 and tab.count(css(".awaited")) == 3
  })
}
