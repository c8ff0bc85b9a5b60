import test_tabs { BrowserTab, css }
import server/scenarios { checkpoint, kill, wait }
import ./main { play }
import ./office { concerns, hire, pick }

with scenarios

test "someone starts a topic, and picks who it concerns" with test_tabs {
  play(() => {
    (ann, _, cy) = (hire("Ann"), hire("Bo"), hire("Cy"))
    tab = ann.client.open_tab("/new")
    tab.type("Title", "Desks")
    tab.type("Background", "We're moving upstairs.")
    pick(tab, concerns, "Bo", typed: "b")
    tab.click("Keep it private")
    tab.click("Start the topic")
    expect tab.texts(css("h1")) == ["Desks"] and tab.is_visible("We're moving upstairs.")
    expect tab.texts(css(".seats strong")) == ["Ann (you)", "Bo"]
    expect cy.client.open_tab(tab.address())
      .is_visible("That topic doesn't exist, or it's private.")
  })
}

test "a topic concerns its owner and each colleague once, and no stranger" {
  play(() => {
    (ann, bo) = (hire("Ann"), hire("Bo"))
    expect ann.thread(ann.start("Desks", [bo, ann, bo])).seats.size == 2
    expect ann.client.send(Server.topics.start("Desks", "", ["mallory"], false)) fails e
      and e.field == "colleagues"
  })
}

test "only the owner rewords a topic, which shows in its history" with test_tabs {
  play(() => {
    (ann, bo) = (hire("Ann"), hire("Bo"))
    desks = ann.start("Desks", [bo])
    chairs = Details { title: "Chairs", background: "" }
    rewording = Server.topics.reword(desks, Edit.of(ann.thread(desks).details, chairs))
    expect bo.client.send(rewording) fails e and e.kind is :forbidden

    tab = ann.client.open_tab("/topics/{desks}")
    tab.click("Edit")
    tab.type("Title", "Standing desks")
    tab.click("Save")
    expect tab.texts(css("h1")) == ["Standing desks"]
    expect tab.is_visible("Ann edited the title or background")
    expect tab.texts(css(".replaced dd")) == ["Desks", "Left empty"]
    expect ann.client.send(rewording) fails e and e.code == "changed_elsewhere"
  })
}

test "each edit shows what it replaced, and asks nothing more of anyone" with test_tabs {
  play(() => {
    (ann, bo) = (hire("Ann"), hire("Bo"))
    id = ann.client.send(Server.topics.start("Move stand-up to 9:30", "From March", [bo.id], false))
    ann.recap(id, [ann])
    bo.add_nothing(id)
    wait(1m)
    since = checkpoint()
    for background in ["From March", "From Monday"] {
      details = Details { title: "Move stand-up to 7:30", background }
      _ = ann.client.send(Server.topics.reword(id, Edit.of(ann.thread(id).details, details)))
    }

    wait(1m)
    expect since.outgoing_calls("MAIL").is_empty()
    kill()
    scenarios.start([])

    tab = bo.client.open_tab("/topics/{id}")
    expect tab.texts(css("h1")) == ["Move stand-up to 7:30"] and tab.is_visible("From Monday")
    expect tab.texts(css("#post-3 .replaced dd")) == ["Move stand-up to 9:30", "From March"]
    expect tab.texts(css("#post-4 .replaced dd")) == ["Move stand-up to 7:30", "From March"]
    expect not bo.thread(id).is_my_turn
    for (search, count) in [("March", 0), ("9:30", 0), ("Monday", 1)] {
      expect bo.titles(search: search).size == count
    }

    ann.close(id)
  })
}

test "a topic doesn't start with someone who has left since they were picked" with test_tabs {
  play(() => {
    (ann, _, cy, coco) = (hire("Ann"), hire("Bo"), hire("Cy"), hire("Coco", :coordinator))
    tab = ann.client.open_tab("/new")
    tab.type("Title", "Desks")
    for name in ["Bo", "Cy"] { pick(tab, concerns, name) }
    coco.disable(cy)
    wait(5s)
    expect tab.texts(css(".chip")) == ["Bo ×", "Cy (has left) ×"]
    tab.click("Start the topic")
    expect ann.titles().is_empty()
    expect tab.is_visible("Someone you chose isn't on the team any more.")

    tab.click("Remove: Cy (has left)")
    tab.click("Start the topic")
    expect tab.texts(css(".seats strong")) == ["Ann (you)", "Bo"]
  })
}

// Typing so much a key at a time is slow.
fn fill(tab: BrowserTab, field: Str, text: Str) {
  tab.type(field, "")
  tab.paste(field, text)
}

test "a title, a background and a reply are limited by their characters, and not their bytes"
    with test_tabs {
  play(() => {
    ann = hire("Ann")
    tab = ann.client.open_tab("/new")
    tab.type("Title", "é".repeat(121))
    fill(tab, "Background", "é".repeat(5_001))
    tab.click("Start the topic")
    expect tab.is_visible("Enter a title of up to 120 characters.")
    expect tab.is_visible("Keep this to 5,000 characters.") and ann.titles().is_empty()
    tab.type("Title", "é".repeat(120))
    fill(tab, "Background", "é".repeat(5_000))
    tab.click("Start the topic")
    expect tab.texts(css("h1")) == ["é".repeat(120)]
    expect tab.texts(css(".background")) == ["é".repeat(5_000)]

    fill(tab, "Your reply", "é".repeat(5_001))
    tab.click("Reply")
    expect tab.is_visible("Write something, in up to 5,000 characters.")
    expect tab.count(css(".reply")) == 0
    fill(tab, "Your reply", "é".repeat(5_000))
    tab.click("Reply")
    expect tab.texts(css(".reply .words")) == ["é".repeat(5_000)]
  })
}
