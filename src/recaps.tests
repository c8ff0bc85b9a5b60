// Posting a recap, and correcting a tick. recap_form.tests has the form.
import test_tabs
import server/scenarios { move_clock }
import ./main { play }
import ./office { hire }

with scenarios

test "a recap asks everyone it concerns who wasn't ticked" {
  play(() => {
    (ann, bo, cy, di) = (hire("Ann"), hire("Bo"), hire("Cy"), hire("Di"))
    desks = ann.start("Desks", [bo, cy])
    expect ann.awaited(desks).is_empty()
    bo.recap(desks, [bo, di, bo])
    expect ann.awaited(desks) == ["Ann", "Cy"]
    expect di.recap(desks, [di]) fails e and e.kind is :forbidden
  })
}

test "a recap needs someone who was there, and a day in the past year" {
  play(() => {
    ann = hire("Ann")
    desks = ann.start("Desks", [])
    expect ann.recap(desks, []) fails e and e.message == "Tick who was there."
    expect ann.recap(desks, [ann], "2027-03-02") fails e
      and e.message == "That day hasn't come yet."
    expect ann.recap(desks, [ann], "2026-02-27") fails e and e.message == "That's over a year ago."
    ann.recap(desks, [ann], "2026-03-01")
  })
}

test "a recap can be dated tomorrow once that day has begun somewhere, or 366 days ago" {
  play(() => {
    ann = hire("Ann")
    desks = ann.start("Desks", [])
    move_clock(50m)  // It's 09:50 in UTC.
    expect ann.recap(desks, [ann], "2027-03-02") fails e
      and e.message == "That day hasn't come yet."

    move_clock(20m)
    for day in ["2027-03-02", "2026-02-28"] { ann.recap(desks, [ann], day) }
    expect ann.recap(desks, [ann], "2027-03-03") fails e
      and e.message == "That day hasn't come yet."
    expect ann.recap(desks, [ann], "2026-02-27") fails e and e.message == "That's over a year ago."
  })
}

test "anyone who was ticked can correct that, once, even if the topic doesn't concern them" {
  play(() => {
    (ann, bo, di) = (hire("Ann"), hire("Bo"), hire("Di"))
    desks = ann.start("Desks", [bo])
    ann.recap(desks, [ann, bo, di])
    di.correct(desks, 1)
    expect ann.awaited(desks).is_empty()
    bo.correct(desks, 1)
    expect ann.awaited(desks) == ["Bo"]
    for position in [-1, 0, 1, 2, 99] {
      expect bo.correct(desks, position) fails e and e.message.contains("aren't ticked")
    }
  })
}

test "the page lets someone correct a tick in a closed, private topic that they've stepped off"
    with test_tabs {
  play(() => {
    (ann, bo) = (hire("Ann"), hire("Bo"))
    pay = ann.start("Pay", [bo], is_private: true)
    ann.recap(pay, [ann, bo])
    bo.step_off(pay)
    ann.recap(pay, [ann])
    ann.close(pay)

    tab = bo.client.open_tab("/topics/{pay}")
    tab.click("I wasn't there")
    tab.click("Correct the recap")
    expect tab.is_visible("You've said that you weren't there.")
      and not tab.is_visible("I wasn't there")
    expect ann.thread(pay).posts[1].happening is :recap(first)
      and first.absent.map(it => it.name) == ["Bo"]
    expect ann.thread(pay).is_closed
  })
}

test "a private topic can't be read or posted to from outside, or shared by a tick" {
  play(() => {
    (ann, di) = (hire("Ann"), hire("Di", :admin))
    pay = ann.start("Pay", [], is_private: true)
    expect ann.recap(pay, [ann, di]) fails e and e.field == "ticked"
    expect di.thread(pay) fails e and e.kind is :not_found
    expect di.recap(pay, [ann]) fails e and e.kind is :not_found
  })
}
