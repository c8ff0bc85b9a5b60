import test_tabs { css }
import server/scenarios
import ./main { play }
import ./office { hire }

with scenarios

test "someone starts a topic, and picks who it concerns" with test_tabs {
  play(() => {
    (ann, _, cy) = (hire("Ann"), hire("Bo"), hire("Cy"))
    tab = ann.client.open_tab("/new")
    tab.type("Title", "Desks")
    tab.type("Background", "We're moving upstairs.")
    tab.type("Who else does it concern?", "b")
    tab.click(css("[role=option]"))
    tab.click("Keep it private")
    tab.click("Start the topic")
    expect tab.texts(css("h1")) == ["Desks"] and tab.is_visible("We're moving upstairs.")
    expect tab.texts(css(".seats strong")) == ["Ann (you)", "Bo"]
    expect cy.client.open_tab(tab.address())
      .is_visible("That topic doesn't exist, or it's private.")
  })
}

test "a topic concerns its owner and each colleague once, and no stranger" {
  play(() => {
    (ann, bo) = (hire("Ann"), hire("Bo"))
    expect ann.thread(ann.start("Desks", [bo, ann, bo])).seats.size == 2
    expect ann.client.send(Server.topics.start("Desks", "", ["mallory"], false)) fails e
      and e.field == "colleagues"
  })
}

test "only the owner rewords a topic, which shows in its history" with test_tabs {
  play(() => {
    (ann, bo) = (hire("Ann"), hire("Bo"))
    desks = ann.start("Desks", [bo])
    chairs = Details { title: "Chairs", background: "" }
    rewording = Server.topics.reword(desks, Edit.of(ann.thread(desks).details, chairs))
    expect bo.client.send(rewording) fails e and e.kind is :forbidden

    tab = ann.client.open_tab("/topics/{desks}")
    tab.click("Edit")
    tab.type("Title", "Standing desks")
    tab.click("Save")
    expect tab.texts(css("h1")) == ["Standing desks"]
    expect tab.is_visible("Ann edited the title or background")
    expect ann.client.send(rewording) fails e and e.code == "changed_elsewhere"
  })
}
