// What sends a form, and what doesn't.
import test_tabs { css }
import server/scenarios { checkpoint, wait }
import ./board
import ./main { play }
import ./office { Actor, hire }

with scenarios

const concerns = "Who else does it concern?"
const anyone_else = "Was anyone else there?"

fn titles_for(reader: Actor) -> List<Text> {
  reader.client.send(Server.board.list(:open, "", 1)).cards.map(card => card.title)
}

test "Enter doesn't publish a topic before its writer has made it private" with test_tabs {
  play(() => {
    (ann, _, dee) = (hire("Ann"), hire("Bo"), hire("Dee"))
    tab = ann.client.open_tab("/new")
    tab.type("Title", "Complaint about Dee")
    tab.press("enter")
    expect titles_for(dee).is_empty()
    tab.type(concerns, "Bp")
    tab.press("enter")
    tab.type(concerns, "Bo")
    tab.press("enter")
    tab.press("enter")
    expect titles_for(ann).is_empty() and tab.value("Title") == "Complaint about Dee"
    expect tab.count(css(".chip")) == 1 and tab.has_text(css(".chip"), "Bo")

    tab.click("Keep it private")
    tab.press_in("Start the topic", "enter")
    expect tab.is_visible("Private") and tab.texts(css(".seats strong")) == ["Ann (you)", "Bo"]
    expect titles_for(ann) == ["Complaint about Dee"] and titles_for(dee).is_empty()
  })
}

test "Enter doesn't post half a recap" with test_tabs {
  play(() => {
    (ann, bo) = (hire("Ann"), hire("Bo"))
    desks = ann.start("Desks", [bo])
    wait(1m)
    (tab, since) = (ann.client.open_tab("/topics/{desks}"), checkpoint())
    tab.click("Post a recap")
    tab.type("What was said?", "Half a thought")
    for field in ["When?", "Lunch", "Bo was there"] {
      tab.press_in(field, "enter")
      expect ann.thread(desks).posts.size == 1
    }

    tab.type(anyone_else, "Zz")
    tab.press("enter")
    wait(1m)
    expect ann.thread(desks).posts.size == 1 and since.outgoing_calls("MAIL").is_empty()
    expect tab.value("What was said?") == "Half a thought"

    tab.type(anyone_else, "")
    tab.click("Post the recap")
    expect tab.texts(css(".recap .words")) == ["Half a thought"]
  })
}
