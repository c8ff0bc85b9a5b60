// What sends a form, and what doesn't. The tests that go through several forms include the recap's,
// but any that's about that form alone is in recap_form.tests.
import test_tabs { BrowserTab, css }
import server/scenarios
import ./main { play }
import ./office { Actor, anyone_else, concerns, hire, pick, pick_or_clear }

with scenarios

test "Enter doesn't publish a topic before its writer has made it private" with test_tabs {
  play(() => {
    (ann, _, dee) = (hire("Ann"), hire("Bo"), hire("Dee"))
    tab = ann.client.open_tab("/new")
    tab.type("Title", "Complaint about Dee")
    tab.press("enter")
    expect dee.titles().is_empty()
    tab.type(concerns, "Bp")
    tab.press("enter")
    tab.type(concerns, "Bo")
    tab.press("enter")
    tab.press("enter")
    expect ann.titles().is_empty() and tab.value("Title") == "Complaint about Dee"
    expect tab.count(css(".chip")) == 1 and tab.has_text(css(".chip"), "Bo")

    tab.click("Keep it private")
    tab.press_in("Start the topic", "enter")
    expect tab.is_visible("Private") and tab.texts(css(".seats strong")) == ["Ann (you)", "Bo"]
    expect ann.titles() == ["Complaint about Dee"] and dee.titles().is_empty()
  })
}

test "a topic doesn't start without someone whose name was only typed" with test_tabs {
  typed = each("Cy", "  ")
  play(() => {
    (ann, _, _) = (hire("Ann"), hire("Bo"), hire("Cy"))
    tab = ann.client.open_tab("/new")
    tab.type("Title", "Rota")
    pick(tab, concerns, "Bo")
    tab.type(concerns, typed)
    tab.click("Start the topic")
    if typed == "  " {
      expect tab.texts(css(".seats strong")) == ["Ann (you)", "Bo"]
      return
    }

    expect ann.titles().is_empty() and tab.has_text(css(".picker"), pick_or_clear)
    pick(tab, concerns, "Cy")
    expect not tab.is_visible(pick_or_clear)
    tab.click("Start the topic")
    expect ann.titles() == ["Rota"]
    expect tab.texts(css(".seats strong")) == ["Ann (you)", "Bo", "Cy"]
  })
}

test "nobody is added while a name is only typed" with test_tabs {
  play(() => {
    (ann, bo, _, _) = (hire("Ann"), hire("Bo"), hire("Cy"), hire("Dee"))
    desks = ann.start("Desks", [bo])
    tab = ann.client.open_tab("/topics/{desks}")
    tab.click("Add people")
    pick(tab, "Colleagues", "Cy")
    tab.type("Colleagues", "Dee")
    tab.click("Add them")
    expect ann.thread(desks).seats.size == 2
    expect tab.has_text(css(".chip"), "Cy") and tab.has_text(css(".picker"), pick_or_clear)
    tab.type("Colleagues", "")
    tab.click("Add them")
    expect tab.texts(css(".seats strong")) == ["Ann (you)", "Bo", "Cy"]
  })
}

// A form that has all that it needs to be sent.
data Ready { writer: Actor, topic: Text, tab: BrowserTab, picker: Text, button: Text }

type Form = new_topic | recap | private_recap | add_people

// Leaves the focus in the form's first field.
fn fill_in(form: Form) -> Ready {
  (writer, bo, _, _) = (hire("Ann"), hire("Bo"), hire("Cy"), hire("Dee"))
  topic = writer.start("Desks", [bo], is_private: form is :private_recap)
  match form {
    :new_topic => {
      tab = writer.client.open_tab("/new")
      tab.type("Title", "Rota")
      Ready { writer, topic, tab, picker: concerns, button: "Start the topic" }
    }
    :recap | :private_recap => {
      tab = writer.write_recap(topic, "Rota")
      Ready { writer, topic, tab, picker: anyone_else, button: "Post the recap" }
    }
    :add_people => {
      tab = writer.client.open_tab("/topics/{topic}")
      tab.click("Add people")
      pick(tab, "Colleagues", "Dee")
      Ready { writer, topic, tab, picker: "Colleagues", button: "Add them" }
    }
  }
}

// How many topics and posts the server has gained.
fn Ready.sent(self) -> Int {
  (@writer.titles().size - 1) + (@writer.thread(@topic).posts.size - 1)
}

// This finds the fields by tabbing, so it also covers any that are added later.
test "no Enter in any field starts a topic or posts a recap, or changes the form" with test_tabs {
  form = each(Form.new_topic, Form.recap, Form.private_recap)
  play(() => {
    ready = fill_in(form)
    tab = ready.tab
    while not tab.is_focused(ready.button) {
      focused = css("form :focus")
      if tab.count(css("textarea:focus")) == 1 {
        tab.type(focused, "One")
        tab.press("enter")
        expect ready.sent() == 0 and tab.value(focused) == "One\n"
      }

      if tab.count(css("button:focus, textarea:focus")) == 0 {
        before = tab.screen()
        for key in ["enter", "shift+enter", "ctrl+enter", "alt+enter", "meta+enter"] {
          tab.press(key)
          expect ready.sent() == 0
          expect tab.screen() == before
        }
      }

      tab.press("tab")
    }
  })
}

test "its button starts a topic or posts a recap, by mouse or keyboard" with test_tabs {
  (form, press) = (each(Form.new_topic, Form.recap), each("click", "enter", "space"))
  play(() => {
    ready = fill_in(form)
    if press == "click" {
      ready.tab.click(ready.button)
    } else {
      ready.tab.press_in(ready.button, press)
    }

    expect ready.sent() == 1
  })
}

test "its button starts a topic or posts a recap, by touch" with test_tabs {
  form = each(Form.new_topic, Form.recap)
  play(() => {
    ready = fill_in(form)
    ready.tab.tap(ready.button)
    expect ready.sent() == 1
  })
}

test "Enter still sends the forms that reword a topic and add people" with test_tabs {
  play(() => {
    (ann, _) = (hire("Ann"), hire("Bo"))
    tab = ann.client.open_tab("/topics/{ann.start("Desks", [])}")
    tab.click("Edit")
    tab.type("Title", "Chairs")
    tab.press("enter")
    expect tab.texts(css("h1")) == ["Chairs"]

    tab.click("Add people")
    tab.type("Colleagues", "Bo")
    tab.press("enter")
    tab.press("enter")
    expect tab.texts(css(".seats strong")) == ["Ann (you)", "Bo"]
  })
}

test "no form is sent while its picker has any text, and each stays as it was" with test_tabs {
  set_time_limit(2m)
  form = each(Form.new_topic, Form.recap, Form.add_people)
  play(() => {
    ready = fill_in(form)
    Ready { tab, picker, button, .. } = ready
    for text in ["Cy", "c", " Cy ", "Zz", "Ann", "Dee", "Cy, Dee", ","] {
      for is_pasted in [false, true] {
        tab.type(picker, if is_pasted { "" } else { text })
        if is_pasted { tab.paste(picker, text) }
        tab.focus(button)
        before = tab.screen().lines().filter(line => line != pick_or_clear)
        tab.press("enter")
        expect ready.sent() == 0
        expect tab.texts(css(".picker .field-error")) == [pick_or_clear]
        expect tab.screen().lines().filter(line => line != pick_or_clear) == before
      }
    }
  })
}

test "a form that was stopped is sent once its picker is blank" with test_tabs {
  form = each(Form.new_topic, Form.recap, Form.add_people)
  blank = each("", " \u{a0}\u{3000}")
  play(() => {
    ready = fill_in(form)
    for (text, sent) in [("Cy", 0), (blank, 1)] {
      ready.tab.type(ready.picker, text)
      ready.tab.press_in(ready.button, "enter")
      expect ready.sent() == sent
    }
  })
}
