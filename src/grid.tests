import test_tabs { BrowserTab, css }
import server/scenarios { checkpoint, wait }
import ./main { play }
import ./office { Actor, hire, mail_to, skip_to }
import ./people
import ./seating
import ./topics

with scenarios

test "the grid counts who missed whose conversations" with test_tabs {
  play(() => {
    (ann, bo, cy, di) = (hire("Ann"), hire("Bo"), hire("Cy"), hire("Di", :coordinator))
    tab = di.client.open_tab("/")
    tab.click("Who's missing")
    expect tab.is_visible("No conversation in this period has been reported.")

    // Cy misses two of these three, once by a corrected tick. Di only drops in.
    desks = ann.start("Desks", [bo, cy])
    ann.recap(desks, [ann, bo, cy])
    cy.correct(desks, 1)
    ann.recap(desks, [ann, di])
    ann.recap(desks, [ann, bo, cy])

    // Cy is added after this one, so it isn't counted for her.
    pay = bo.start("Pay", [ann], is_private: true)
    bo.recap(pay, [bo])
    bo.client.send(Server.seating.add(pay, [cy.id]))

    tab.reload()
    expect tab.texts(css(".stats dd")) == ["4", "3", "1"]
    expect tab.texts(css("thead th")) == ["Colleague", "Missed", "Ann", "Bo", "Cy", "Di"]
    expect tab.texts(css(".who")) == ["Cy", "Ann", "Bo"]
    expect tab.texts(css(".total")) == ["2 of 3", "1 of 4", "1 of 4"]
    tiles = tab.texts(css(".tile"))
    expect tiles[0..4] == ["2/3", "1/2", "–", "1/1"]
    expect tiles[4..8] == ["–", "1/3", "0/1", "0/1"]
    expect tiles[8..] == ["1/3", "–", "0/1", "1/1"]
    expect tab.texts(css(".shade-4")) == ["2/3"] and tab.count(css(".shade-0")) == 3
    expect tab.texts(css(".gaps li")) == [
      "Cy missed 2 of 3 conversations with Ann",
      "Bo missed 1 of 1 conversation with Di",
      "Cy missed 1 of 1 conversation with Di",
    ]

    di.disable(bo)
    tab.reload()
    expect tab.texts(css(".tile")) == ["2/3", "–", "1/1", "–", "0/1", "0/1"]
  })
}

test "a period goes by the day of each conversation, and includes its first day" with test_tabs {
  play(() => {
    (ann, bo, cy) = (hire("Ann", :coordinator), hire("Bo"), hire("Cy"))
    desks = ann.start("Desks", [bo])

    // These are 29, 30, 89 and 90 days ago.
    ann.recap(desks, [cy], "2027-01-31")
    for day in ["2027-01-30", "2026-12-02", "2026-12-01"] { ann.recap(desks, [ann], day) }
    tab = ann.client.open_tab("/grid")
    expect tab.texts(css(".total")) == ["3 of 3", "1 of 3"]
    tab.click("30 days")
    expect tab.texts(css("thead th")) == ["Colleague", "Missed", "Cy"]
    expect tab.texts(css(".total")) == ["1 of 1", "1 of 1"]
    tab.click("All time")
    expect tab.texts(css(".tile")) == ["3/3", "1/1", "–", "1/1"]
  })
}

test "a member can't see the grid" with test_tabs {
  play(() => {
    ann = hire("Ann")
    expect not ann.client.open_tab("/").is_visible("Who's missing")
    expect ann.client.send(Server.grid.get(:all_time)) fails e and e.kind is :forbidden
  })
}

test "someone who has left isn't counted as missing, or as wrongly ticked" {
  play(() => {
    (ann, bo, cy) = (hire("Ann", :coordinator), hire("Bo"), hire("Cy"))
    desks = ann.start("Desks", [bo, cy])
    ann.recap(desks, [ann, bo, cy])
    bo.correct(desks, 1)
    ann.disable(bo)
    ann.recap(desks, [ann, cy])
    grid = ann.client.send(Server.grid.get(:all_time))
    expect grid.rows.map(row => row.total.missed) == [0, 0]
    expect (grid.conversations, grid.with_someone_missing, grid.corrected_ticks) == (2, 0, 0)
  })
}

test "a conversation that someone missed in their leave is counted apart" with test_tabs {
  play(() => {
    (ann, cy, coco) = (hire("Ann"), hire("Cy"), hire("Coco", :coordinator))
    skip_to(10)
    desks = ann.start("Desks", [cy])
    for day in 1..=4 {
      ann.recap(desks, if day == 3 { [ann, cy] } else { [ann] }, "2027-03-0{day}")
    }

    tab = coco.client.open_tab("/grid")
    expect tab.texts(css(".total")) == ["3 of 4", "0 of 4"] and tab.count(css(".in-leave")) == 0

    wait(1m)
    since = checkpoint()
    cy.add_leave(2, 3)
    tab.reload()
    expect tab.texts(css(".total")) == ["2 of 3", "0 of 4"]
    expect tab.texts(css(".in-leave")) == ["1 in their leave"]
    expect tab.texts(css(".tile")) == ["2/3", "–", "–", "0/1"]
    expect tab.texts(css(".stats dd")) == ["4", "2", "0"]
    expect tab.texts(css(".gaps li")) == ["Cy missed 2 of 3 conversations with Ann"]
    expect ann.awaited(desks) == ["Cy"]

    cy.correct(desks, 3)
    tab.reload()
    expect tab.texts(css(".total")) == ["2 of 2", "0 of 4"]
    expect tab.texts(css(".in-leave")) == ["2 in their leave"]
    expect tab.texts(css(".stats dd")) == ["4", "2", "1"]

    cy.change_leave(1, 4)
    tab.reload()
    expect tab.texts(css(".who")) == ["Ann", "Cy"]
      and tab.texts(css(".total")) == ["0 of 4", "0 of 0"]
    expect tab.texts(css(".in-leave")) == ["4 in their leave"] and tab.count(css(".gaps li")) == 0
    expect ann.awaited(desks) == ["Cy"]

    cy.remove_leave()
    tab.reload()
    expect tab.texts(css(".total")) == ["4 of 4", "0 of 4"] and tab.count(css(".in-leave")) == 0
    expect ann.awaited(desks) == ["Cy"] and mail_to("Cy", since).is_empty()
  })
}

// Ann posts a recap that ticks only her, in a topic of `size` people, of whom she's one.
fn Actor.recap_among(self, team: [Text], size: Int, day: Str) {
  @recap(@client.send(Server.topics.start("Desks", "", team[..size - 1], false)), [self], day)
}

fn invite_team(coordinator: Actor) -> List<Text> {
  List.filled_by(29, n => coordinator.invite("P{n.zero_pad(2)}"))
}

test "a shorter period's rows can all be reached, ten to a page" with test_tabs {
  page = each(1, 2, 3)
  play(() => {
    (ann, coco) = (hire("Ann"), hire("Coco", :coordinator))
    team = invite_team(coco)
    ann.recap_among(team, 30, "2026-12-31")
    ann.recap_among(team, 20, "2027-03-01")
    tab = coco.client.open_tab("/grid")
    tab.type("Rows per page", "10")
    tab.click("Page {page}")
    tab.click("30 days")
    expect tab.is_visible(if page == 1 { "1–10 of 20" } else { "11–20 of 20" })

    tab.click("Page 1")
    first = tab.texts(css(".who"))
    tab.click("Page 2")
    expect first + tab.texts(css(".who")) == List.filled_by(19, n => "P{n.zero_pad(2)}") + ["Ann"]
  })
}

// The rows that a reader can get to, who has to be told of any that aren't shown. This ends on the
// last page.
fn reachable_rows(tab: BrowserTab, total: Int) -> List<Text> {
  if tab.count(css(".who")) == total { return tab.texts(css(".who")) }
  expect tab.screen().contains(" of {total}\n")
  tab.click("Page 1")
  var rows = tab.texts(css(".who"))
  while tab.is_enabled("Next page") {
    tab.click("Next page")
    rows.append(tab.texts(css(".who")))
  }

  rows
}

test "every row can be reached, whatever the page's size, as periods change and people leave"
    with test_tabs {
  set_time_limit(2m)
  play(() => {
    (ann, coco) = (hire("Ann"), hire("Coco", :coordinator))
    team = invite_team(coco)
    ann.recap_among(team, 30, "2026-06-01")
    ann.recap_among(team, 25, "2026-12-31")
    ann.recap_among(team, 11, "2027-03-01")
    periods = [
      ("All time", Period.all_time),
      ("90 days", Period.quarter),
      ("30 days", Period.month),
    ]

    tab = coco.client.open_tab("/grid?period=all_time")
    for leaver, size in tab.texts(css("select option")) {
      tab.click("All time")
      tab.type("Rows per page", size)

      // Each period follows each other one.
      for i in [0, 1, 2, 0, 2, 1, 0] {
        (label, period) = periods[i]
        tab.click(label)
        wanted = coco.client.send(Server.grid.get(period)).rows.map(row => row.name)
        expect reachable_rows(tab, wanted.size).sorted() == wanted.sorted()
      }

      coco.client.send(Server.people.set_disabled(team[leaver], true))
      wait(5s)
      expect Set.of(reachable_rows(tab, 29 - leaver)).size == 29 - leaver
    }
  })
}
