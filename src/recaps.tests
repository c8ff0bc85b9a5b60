import test_tabs { BrowserTab, css }
import server/scenarios
import ../share/place { Place }
import ./main { play }
import ./office { anyone_else, hire, on_day, pick }

with scenarios

test "a recap asks everyone it concerns who wasn't ticked" {
  play(() => {
    (ann, bo, cy, di) = (hire("Ann"), hire("Bo"), hire("Cy"), hire("Di"))
    desks = ann.start("Desks", [bo, cy])
    expect ann.awaited(desks).is_empty()
    bo.recap(desks, [bo, di, bo])
    expect ann.awaited(desks) == ["Ann", "Cy"]
    expect di.recap(desks, [di]) fails e and e.kind is :forbidden
  })
}

test "a recap needs someone who was there, and a day in the past year" {
  play(() => {
    ann = hire("Ann")
    desks = ann.start("Desks", [])
    expect ann.recap(desks, []) fails e and e.message == "Tick who was there."
    expect ann.recap(desks, [ann], "2027-03-02") fails e
      and e.message == "That day hasn't come yet."
    expect ann.recap(desks, [ann], "2026-02-27") fails e and e.message == "That's over a year ago."
    ann.recap(desks, [ann], "2026-03-01")
  })
}

test "anyone who was ticked can correct that, once, even if the topic doesn't concern them" {
  play(() => {
    (ann, bo, di) = (hire("Ann"), hire("Bo"), hire("Di"))
    desks = ann.start("Desks", [bo])
    ann.recap(desks, [ann, bo, di])
    di.correct(desks, 1)
    expect ann.awaited(desks).is_empty()
    bo.correct(desks, 1)
    expect ann.awaited(desks) == ["Bo"]
    for position in [-1, 0, 1, 2, 99] {
      expect bo.correct(desks, position) fails e and e.message.contains("aren't ticked")
    }
  })
}

test "the page lets someone correct a tick in a closed, private topic that they've stepped off"
    with test_tabs {
  play(() => {
    (ann, bo) = (hire("Ann"), hire("Bo"))
    pay = ann.start("Pay", [bo], is_private: true)
    ann.recap(pay, [ann, bo])
    bo.step_off(pay)
    ann.recap(pay, [ann])
    ann.close(pay)

    tab = bo.client.open_tab("/topics/{pay}")
    tab.click("I wasn't there")
    tab.click("Correct the recap")
    expect tab.is_visible("You've said that you weren't there.")
      and not tab.is_visible("I wasn't there")
    expect ann.thread(pay).posts[1].happening is :recap(first)
      and first.absent.map(it => it.name) == ["Bo"]
    expect ann.thread(pay).is_closed
  })
}

test "a private topic can't be read or posted to from outside, or shared by a tick" {
  play(() => {
    (ann, di) = (hire("Ann"), hire("Di", :admin))
    pay = ann.start("Pay", [], is_private: true)
    expect ann.recap(pay, [ann, di]) fails e and e.field == "ticked"
    expect di.thread(pay) fails e and e.kind is :not_found
    expect di.recap(pay, [ann]) fails e and e.kind is :not_found
  })
}

test "the form says who will be asked, and posts just what was ticked" with test_tabs {
  play(() => {
    (ann, bo, cy, _) = (hire("Ann"), hire("Bo"), hire("Cy"), hire("Ed"))
    tab = bo.write_recap(ann.start("Desks", [bo, cy]))
    expect tab.is_visible("Ann and Cy will be asked to respond.")
    tab.click("Cy was there")
    expect tab.is_visible("Ann will be asked to respond.")
    tab.click("Coffee")
    pick(tab, anyone_else, "Ed", typed: "ed")
    expect tab.value("When?") == "2027-03-01"

    tab.type("When?", "2027-03-09")
    tab.click("Post the recap")
    expect tab.is_visible("That day hasn't come yet.")
    tab.type("When?", "2027-02-26")
    tab.click("Post the recap")
    expect tab.is_visible("What was said over coffee") and tab.is_visible("Window seats rotate.")
    expect tab.has_text(css(".recap"), "Feb 26, 2027 · written up by Bo")
    expect tab.texts(css(".present .name")) == ["Bo", "Cy", "Ed"]
    expect tab.texts(css(".absent .name")) == ["Ann"]
  })
}

test "a recap's words are kept when its dialog is closed, until they're posted" with test_tabs {
  play(() => {
    ann = hire("Ann")
    tab = ann.write_recap(ann.start("Desks", []))
    tab.press("escape")
    tab.click("Post a recap")
    expect tab.value("What was said?") == "Window seats rotate."
    tab.click("Post the recap")
    tab.click("Post a recap")
    expect tab.value("What was said?") == ""
  })
}

test "a recap that's put aside is posted with the day, place and ticks that it had" with test_tabs {
  play(() => {
    (ann, bo, _) = (hire("Ann"), hire("Bo"), hire("Ed"))
    tab = ann.write_recap(ann.start("Desks", [bo]))
    tab.click("Coffee")
    tab.type("When?", "2027-02-26")
    tab.click("Ann was there")
    tab.click("Bo was there")
    pick(tab, anyone_else, "Ed", typed: "ed")
    tab.click("Cancel")

    tab.click("Post a recap")
    tab.click("Post the recap")
    expect tab.is_visible("What was said over coffee")
    expect tab.has_text(css(".recap"), "Feb 26, 2027")
    expect tab.texts(css(".present .name")) == ["Bo", "Ed"]
    expect tab.texts(css(".absent .name")) == ["Ann"]
  })
}

type Input = words(u8) | place(Place) | days_ago(u8) | tick_writer | tick_colleague | pick_other

fn enter(tab: BrowserTab, input: Input) {
  match input {
    :words(number) => tab.type("What was said?", "We need {number} desks.")
    :place(place) => tab.click(place.label)
    :days_ago(days) => {
      day = on_day("2027-03-01").plus_days(-Int(days)) else panic("that isn't a date")
      tab.type("When?", "{day}")
    }
    :tick_writer => tab.click("Ann was there")
    :tick_colleague => tab.click("Bo was there")
    :pick_other if tab.count(css("input[name=others]")) > 0 =>
      tab.press_in(anyone_else, "backspace")
    :pick_other => { pick(tab, anyone_else, "Ed", typed: "ed") }
  }
}

// All that the recap's form would send.
fn filled_in(tab: BrowserTab) -> (Text, Text, List<Bool>, Int) {
  boxes = Place.all.map(place => Text(place.label)) + ["Ann was there", "Bo was there"]
  others = tab.count(css("input[name=others]"))
  (tab.value("What was said?"), tab.value("When?"), boxes.map(it => tab.is_checked(it)), others)
}

test "a recap's form stays as it was left until it's posted, and then starts afresh"
    with test_tabs {
  set_time_limit(2m)
  inputs = [
    each(
      Input.words(2),
      Input.place(:desk),
      Input.days_ago(3),
      Input.tick_writer,
      Input.pick_other,
    ),
    each(Input.place(:lunch), Input.days_ago(0), Input.tick_colleague, Input.pick_other),
  ]

  play(() => {
    (ann, bo, _) = (hire("Ann"), hire("Bo"), hire("Ed"))
    tab = ann.client.open_tab("/topics/{ann.start("Desks", [bo])}")
    tab.click("Post a recap")
    fresh = filled_in(tab)
    for input in inputs {
      enter(tab, input)
      left = filled_in(tab)
      tab.click("Cancel")
      tab.click("Post a recap")
      expect filled_in(tab) == left
    }

    enter(tab, :words(1))
    if not tab.is_checked("Bo was there") { enter(tab, :tick_colleague) }
    tab.click("Post the recap")
    tab.click("Post a recap")
    expect filled_in(tab) == fresh
  })
}
