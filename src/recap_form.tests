// The recap's form. What it shares with other forms, such as what sends them, is in forms.tests.
import test_tabs { BrowserTab, css }
import server/scenarios { checkpoint, wait }
import ../share/place { Place }
import ./main { play }
import ./office { Actor, anyone_else, hire, on_day, pick, pick_or_clear }
import ./people
import ./seating
import ./topics

with scenarios

// ## Posting it

test "the form says who will be asked, and posts just what was ticked" with test_tabs {
  play(() => {
    (ann, bo, cy, _) = (hire("Ann"), hire("Bo"), hire("Cy"), hire("Ed"))
    tab = bo.write_recap(ann.start("Desks", [bo, cy]))
    expect tab.is_visible("Ann and Cy will be asked to respond.")
    tab.click("Cy was there")
    expect tab.is_visible("Ann will be asked to respond.")
    tab.click("Coffee")
    pick(tab, anyone_else, "Ed", typed: "ed")
    expect tab.value("When?") == "2027-03-01"

    tab.type("When?", "2027-03-09")
    tab.click("Post the recap")
    expect tab.is_visible("That day hasn't come yet.")
    tab.type("When?", "2027-02-26")
    tab.click("Post the recap")
    expect tab.is_visible("What was said over coffee") and tab.is_visible("Window seats rotate.")
    expect tab.has_text(css(".recap"), "Feb 26, 2027 · written up by Bo")
    expect tab.texts(css(".present .name")) == ["Bo", "Cy", "Ed"]
    expect tab.texts(css(".absent .name")) == ["Ann"]
  })
}

test "Enter doesn't post half a recap" with test_tabs {
  play(() => {
    (ann, bo) = (hire("Ann"), hire("Bo"))
    desks = ann.start("Desks", [bo])
    wait(1m)
    (since, tab) = (checkpoint(), ann.write_recap(desks, "Half a thought"))
    for field in ["When?", "Lunch", "Bo was there"] {
      tab.press_in(field, "enter")
      expect ann.thread(desks).posts.size == 1
    }

    tab.type(anyone_else, "Zz")
    tab.press("enter")
    wait(1m)
    expect ann.thread(desks).posts.size == 1 and since.outgoing_calls("MAIL").is_empty()
    expect tab.value("What was said?") == "Half a thought"

    tab.click("Post the recap")
    expect ann.thread(desks).posts.size == 1 and tab.is_visible(pick_or_clear)
    tab.type(anyone_else, "")
    tab.click("Post the recap")
    expect tab.texts(css(".recap .words")) == ["Half a thought"]
  })
}

// ## Putting it aside

test "a recap's words are kept when its dialog is closed, until they're posted" with test_tabs {
  play(() => {
    ann = hire("Ann")
    tab = ann.write_recap(ann.start("Desks", []))
    tab.press("escape")
    tab.click("Post a recap")
    expect tab.value("What was said?") == "Window seats rotate."
    tab.click("Post the recap")
    tab.click("Post a recap")
    expect tab.value("What was said?") == ""
  })
}

test "a recap that's put aside is posted with the day, place and ticks that it had" with test_tabs {
  play(() => {
    (ann, bo, _) = (hire("Ann"), hire("Bo"), hire("Ed"))
    tab = ann.write_recap(ann.start("Desks", [bo]))
    tab.click("Coffee")
    tab.type("When?", "2027-02-26")
    tab.click("Ann was there")
    tab.click("Bo was there")
    pick(tab, anyone_else, "Ed", typed: "ed")
    tab.click("Cancel")

    tab.click("Post a recap")
    tab.click("Post the recap")
    expect tab.is_visible("What was said over coffee")
    expect tab.has_text(css(".recap"), "Feb 26, 2027")
    expect tab.texts(css(".present .name")) == ["Bo", "Ed"]
    expect tab.texts(css(".absent .name")) == ["Ann"]
  })
}

type Input = words(u8) | place(Place) | days_ago(u8) | tick_writer | tick_colleague | pick_other

fn enter(tab: BrowserTab, input: Input) {
  match input {
    :words(number) => tab.type("What was said?", "We need {number} desks.")
    :place(place) => tab.click(place.label)
    :days_ago(days) => {
      day = on_day("2027-03-01").plus_days(-Int(days)) else panic("that isn't a date")
      tab.type("When?", "{day}")
    }
    :tick_writer => tab.click("Ann was there")
    :tick_colleague => tab.click("Bo was there")
    :pick_other if tab.count(css("input[name=others]")) > 0 =>
      tab.press_in(anyone_else, "backspace")
    :pick_other => { pick(tab, anyone_else, "Ed", typed: "ed") }
  }
}

// All that the recap's form would send.
fn filled_in(tab: BrowserTab) -> (Text, Text, List<Bool>, Int) {
  boxes = Place.all.map(place => Text(place.label)) + ["Ann was there", "Bo was there"]
  others = tab.count(css("input[name=others]"))
  (tab.value("What was said?"), tab.value("When?"), boxes.map(it => tab.is_checked(it)), others)
}

test "a recap's form stays as it was left until it's posted, and then starts afresh"
    with test_tabs {
  set_time_limit(2m)
  inputs = [
    each(
      Input.words(2),
      Input.place(:desk),
      Input.days_ago(3),
      Input.tick_writer,
      Input.pick_other,
    ),
    each(Input.place(:lunch), Input.days_ago(0), Input.tick_colleague, Input.pick_other),
  ]

  play(() => {
    (ann, bo, _) = (hire("Ann"), hire("Bo"), hire("Ed"))
    tab = ann.client.open_tab("/topics/{ann.start("Desks", [bo])}")
    tab.click("Post a recap")
    fresh = filled_in(tab)
    for input in inputs {
      enter(tab, input)
      left = filled_in(tab)
      tab.click("Cancel")
      tab.click("Post a recap")
      expect filled_in(tab) == left
    }

    enter(tab, :words(1))
    if not tab.is_checked("Bo was there") { enter(tab, :tick_colleague) }
    tab.click("Post the recap")
    tab.click("Post a recap")
    expect filled_in(tab) == fresh
  })
}

// ## Whom it shows as there

test "someone who is picked, and added while the form is put aside, is ticked" with test_tabs {
  play(() => {
    (ann, bo, _) = (hire("Ann"), hire("Bo"), hire("Dee"))
    desks = ann.start("Desks", [bo])
    tab = ann.write_recap(desks)
    pick(tab, anyone_else, "Dee")
    tab.click("Cancel")
    tab.click("Add people")
    pick(tab, "Colleagues", "Dee")
    tab.click("Add them")

    tab.click("Post a recap")
    expect tab.is_checked("Dee was there") and tab.count(css(".chip")) == 0
    expect tab.is_visible("Bo will be asked to respond.")
    tab.click("Post the recap")
    expect tab.texts(css(".present .name")) == ["Ann", "Dee"] and ann.awaited(desks) == ["Bo"]
  })
}

test "someone who is picked, and joins while the form is open, can be unticked" with test_tabs {
  play(() => {
    (ann, bo, dee) = (hire("Ann"), hire("Bo"), hire("Dee"))
    desks = ann.start("Desks", [bo])
    tab = ann.write_recap(desks)
    pick(tab, anyone_else, "Dee")
    dee.client.send(Server.seating.join(desks))
    wait(5s)
    expect tab.is_checked("Dee was there")
    tab.click("Dee was there")
    expect tab.is_visible("Bo and Dee will be asked to respond.")

    tab.click("Cancel")
    tab.click("Post a recap")
    expect not tab.is_checked("Dee was there")
    tab.click("Post the recap")
    expect tab.texts(css(".present .name")) == ["Ann"] and ann.awaited(desks) == ["Bo", "Dee"]
  })
}

test "a withdrawn invitation is told apart from the colleague who has its name" with test_tabs {
  play(() => {
    (ann, bo, coco) = (hire("Ann"), hire("Bo"), hire("Coco", :coordinator))
    desks = ann.start("Desks", [bo])
    mistyped = coco.invite("Eve", "eve@exmaple.com")
    ann.client.send(Server.seating.add(desks, [mistyped]))
    coco.client.send(Server.people.withdraw(mistyped))
    ann.client.send(Server.seating.add(desks, [coco.invite("Eve")]))

    tab = ann.write_recap(desks)
    expect tab.texts(css(".ticks .who")).sorted() == ["Ann", "Bo", "Eve", "Eve (has left)"]
    tab.click("Bo was there")
    tab.click("Eve was there")
    expect tab.is_visible("Eve (has left) will be asked to respond.")
    tab.click("Post the recap")

    grid = coco.client.open_tab("/grid")
    expect grid.texts(css(".who")) == ["Ann", "Bo", "Eve"]
    expect grid.texts(css(".total")) == ["0 of 1", "0 of 1", "0 of 1"]
  })
}

// What the form shows, and what a screen reader calls its boxes and its picked names.
fn all_words(tab: BrowserTab) -> Text {
  form = tab.screen().cut_text("(dialog: Recap)").1 else panic("the form isn't open")

  // This leaves out what the picker announced when she was picked.
  form.cut_text("[Post the recap]").0.replace("Added: Zoe (Away until Mar 12, 2027)", "")
}

fn mentions(tab: BrowserTab, words: Str) -> Int { all_words(tab).split_text(words).size - 1 }

test "the form says that someone has left wherever it names them, and only while they have"
    with test_tabs {
  (is_on_topic, is_put_aside) = (each(true, false), each(false, true))
  play(() => {
    ann = hire("Ann", :coordinator)
    zoe = hire("Zoe")
    zoe.add_leave(1, 12)
    desks = ann.start("Desks", if is_on_topic { [zoe] } else { [] })
    tab = ann.write_recap(desks)
    if not is_on_topic { pick(tab, anyone_else, "Zoe") }

    for has_left in [true, false, true] {
      if is_put_aside { tab.click("Cancel") }
      ann.client.send(Server.people.set_disabled(zoe.id, has_left))
      wait(5s)
      if is_put_aside { tab.click("Post a recap") }
      expect mentions(tab, "Zoe") > 0
      expect mentions(tab, "Zoe (has left)") == if has_left { mentions(tab, "Zoe") } else { 0 }
      expect (mentions(tab, "Away until") == 0) == has_left
    }
  })
}

test "someone who has left can still be ticked" with test_tabs {
  play(() => {
    (ann, bo) = (hire("Ann", :coordinator), hire("Bo"))
    desks = ann.start("Desks", [bo])
    ann.disable(bo)
    tab = ann.write_recap(desks)
    tab.click("Bo (has left) was there")
    tab.click("Post the recap")
    expect tab.texts(css(".present .name")) == ["Ann", "Bo"] and ann.awaited(desks).is_empty()
  })
}

// Where someone stands, and what the writer last said of them.
type Said = not_there | ticked | picked
data Person { id: Text, name: Text, is_on_topic: Bool, said: Said = :not_there }

// A tick goes with its box, if they come off the topic.
fn Person.is_there(self) -> Bool { @said is :picked or (@said is :ticked and @is_on_topic) }

fn change_mind(tab: BrowserTab, edit person: Person) {
  if person.is_on_topic {
    tab.click("{person.name} was there")
    person.said = if person.is_there() { :not_there } else { :ticked }
  } else if person.is_there() {
    tab.click("Remove: {person.name}")
    person.said = :not_there
  } else {
    pick(tab, anyone_else, person.name)
    person.said = :picked
  }
}

fn come_or_go(owner: Actor, topic: Str, edit person: Person) {
  owner.client.send(
    if person.is_on_topic {
      Server.seating.remove(topic, person.id)
    } else {
      Server.seating.add(topic, [person.id])
    }
  )
  person.is_on_topic = not person.is_on_topic
}

fn names(people: [Person], is_wanted: fn(Person) -> Bool) -> List<Text> {
  people.filter(is_wanted).map(person => person.name)
}

const rounds = 5

// In each round, someone either comes or goes, or has the writer change her mind about them. The
// bits of their number say which, so every such history is some person's.
test "the form shows each person once, as the writer left them, and saves what it shows"
    with test_tabs {
  set_time_limit(2m)
  (is_on_topic, is_put_aside) = (each(false, true), each(false, true))
  play(() => {
    ann = hire("Ann", :coordinator)
    var people = List.filled_by(1 << rounds, n => {
      name = "P{n.zero_pad(2)}"
      Person { id: ann.invite(name), name, is_on_topic }
    })

    listed = people.filter(it => it.is_on_topic).map(it => it.id)
    desks = ann.client.send(Server.topics.start("Desks", "", listed, false))
    tab = ann.write_recap(desks)
    for round in 0..rounds {
      for n in 0..people.size {
        if (n >> round) & 1 == 0 { change_mind(tab, edit people[n]) }
      }

      if is_put_aside { tab.click("Cancel") }
      for n in 0..people.size {
        if (n >> round) & 1 == 1 { come_or_go(ann, desks, edit people[n]) }
      }

      wait(5s)
      if is_put_aside { tab.click("Post a recap") }

      expect tab.texts(css(".ticks label:has(:checked) .who"))
        == ["Ann"] + names(people, it => it.is_on_topic and it.is_there())
      expect tab.texts(css(".chip")).sorted()
        == names(people, it => not it.is_on_topic and it.is_there()).map(name => "{name} ×")
      asked = tab.texts(css(".asked"))[0]
      expect names(people, it => asked.contains(it.name))
        == names(people, it => it.is_on_topic and not it.is_there())
    }

    tab.click("Post the recap")
    expect tab.texts(css(".present .name")) == ["Ann"] + names(people, it => it.is_there())
    expect ann.awaited(desks) == names(people, it => it.is_on_topic and not it.is_there())
  })
}
