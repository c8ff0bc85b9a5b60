// Whom the recap's form shows as there. recaps.tests has the rest of that form.
import test_tabs { BrowserTab, css }
import server/scenarios { wait }
import ./forms { anyone_else, pick }
import ./main { play }
import ./office { Actor, hire }
import ./seating

with scenarios

fn write_recap(writer: Actor, topic: Str) -> BrowserTab {
  tab = writer.client.open_tab("/topics/{topic}")
  tab.click("Post a recap")
  tab.type("What was said?", "Window seats rotate.")
  tab
}

test "someone who is picked, and added while the form is put aside, is ticked" with test_tabs {
  play(() => {
    (ann, bo, _) = (hire("Ann"), hire("Bo"), hire("Dee"))
    desks = ann.start("Desks", [bo])
    tab = write_recap(ann, desks)
    pick(tab, anyone_else, "Dee")
    tab.click("Cancel")
    tab.click("Add people")
    pick(tab, "Colleagues", "Dee")
    tab.click("Add them")

    tab.click("Post a recap")
    expect tab.is_checked("Dee was there") and tab.count(css(".chip")) == 0
    expect tab.is_visible("Bo will be asked to respond.")
    tab.click("Post the recap")
    expect tab.texts(css(".present .name")) == ["Ann", "Dee"] and ann.awaited(desks) == ["Bo"]
  })
}

test "someone who is picked, and joins while the form is open, can be unticked" with test_tabs {
  play(() => {
    (ann, bo, dee) = (hire("Ann"), hire("Bo"), hire("Dee"))
    desks = ann.start("Desks", [bo])
    tab = write_recap(ann, desks)
    pick(tab, anyone_else, "Dee")
    dee.client.send(Server.seating.join(desks))
    wait(5s)
    expect tab.is_checked("Dee was there")
    tab.click("Dee was there")
    expect tab.is_visible("Bo and Dee will be asked to respond.")

    tab.click("Cancel")
    tab.click("Post a recap")
    expect not tab.is_checked("Dee was there")
    tab.click("Post the recap")
    expect tab.texts(css(".present .name")) == ["Ann"] and ann.awaited(desks) == ["Bo", "Dee"]
  })
}
