// Opening, reading and leaving a figure's list. misses.tests has what each one lists.
import test_tabs { BrowserTab, css }
import server/scenarios { anonymous, wait }
import ./main { play }
import ./misses { Desks, three_recaps }

with scenarios

// The list's heading, and then each of its lines.
fn listed(tab: BrowserTab) -> List<Text> {
  tab.texts(css("dialog h2")) + tab.texts(css("dialog td")).chunks(4).map(line => line.join(" | "))
}

const monday = "Monday, March 1, 2027 | Lunch | Desks | Ann and Bo"
const tuesday = "Tuesday, March 2, 2027 | Coffee | Desks | Ann"

test "a total, a cell and a gap each open their list, whose lines link to the topic"
    with test_tabs {
  play(() => {
    Desks { coco, id, .. } = three_recaps()
    tab = coco.client.open_tab("/grid")
    expect tab.texts(css(".total")) == ["2 of 3", "1 of 3", "0 of 3"]
    expect tab.texts(css(".tile")) == ["2/3", "1/2", "–", "1/3", "–", "0/1", "–", "0/2", "0/1"]
    expect tab.texts(css("table a")) == ["2 of 3", "2/3", "1/2", "1 of 3", "1/3"]

    tab.click(css(".total", text: "2 of 3"))
    for row in [1, 2] {
      expect listed(tab) == ["Cy missed 2 of 3 conversations", tuesday, monday]
      tab.click(css("dialog tbody tr:nth-child({row}) a"))
      expect tab.address() == "/topics/{id}" and tab.texts(css("h1")) == ["Desks"]
      tab.back()
    }

    tab.click("Back to the grid")
    expect listed(tab).is_empty() and tab.address() == "/grid"
    tab.click(css(".gaps li:first-child a"))
    expect listed(tab) == ["Cy missed 2 of 3 conversations with Ann", tuesday, monday]
    tab.back()
    tab.click(css(".tile", text: "1/2"))
    expect listed(tab) == ["Cy missed 1 of 2 conversations with Bo", monday]
  })
}

test "the keyboard opens a list, and leaving it returns to the same period and figure"
    with test_tabs {
  play(() => {
    Desks { ann, cy, coco, id, .. } = three_recaps()
    for day in ["2027-02-08", "2027-02-09"] { ann.recap(id, [ann], day) }
    ninth = "Tuesday, February 9, 2027 | Lunch | Desks | Ann"
    tab = coco.client.open_tab("/grid")
    tab.press_in("90 days", "left")
    expect tab.is_focused("30 days")
    tab.click("Colleague")
    figure = css(".total", text: "3 of 4")
    tab.press_in(figure, "enter")
    expect listed(tab) == ["Cy missed 3 of 4 conversations", tuesday, monday, ninth]
    tab.press("escape")
    expect listed(tab).is_empty() and tab.is_focused(figure)
    expect tab.texts(css("[aria-selected=true]")) == ["30 days"]
    expect tab.texts(css(".who")) == ["Ann", "Bo", "Cy"]

    tab.click("90 days")
    tab.click(css(".total", text: "4 of 5"))
    expect listed(tab)[3..] == [ninth, "Monday, February 8, 2027 | Lunch | Desks | Ann"]

    // The same goes for someone who came straight to a list's address.
    linked = coco.client.open_tab("/grid/{cy.id}?period=month")
    linked.click("Back to the grid")
    expect listed(linked).is_empty() and linked.texts(css("[aria-selected=true]")) == ["30 days"]
  })
}

test "a long list is turned 20 lines at a time, and another starts at its first page"
    with test_tabs {
  play(() => {
    Desks { ann, coco, id, .. } = three_recaps()
    for _ in 0..43 { ann.recap(id, [ann], "2027-03-05") }
    friday = "Friday, March 5, 2027 | Lunch | Desks | Ann"
    tab = coco.client.open_tab("/grid?period=all_time")
    tab.click(css(".total", text: "45 of 46"))
    for _ in 0..2 {
      expect listed(tab)[1..] == List.filled(20, Text(friday))
      tab.click("Next page")
    }

    expect listed(tab)
      == ["Cy missed 45 of 46 conversations", friday, friday, friday, tuesday, monday]
    tab.click("Back to the grid")
    expect tab.texts(css("[aria-selected=true]")) == ["All time"]
    expect tab.is_focused(css(".total", text: "45 of 46"))
    tab.click(css(".total", text: "44 of 46"))
    expect listed(tab).size == 21
  })
}

test "an open list follows corrections, private conversations and someone's leaving"
    with test_tabs {
  play(() => {
    Desks { ann, cy, coco, id, .. } = three_recaps()
    tab = coco.client.open_tab("/grid/{cy.id}")
    ann.correct(id, 2)
    pay = ann.start("Pay", [cy], is_private: true)
    ann.recap(pay, [ann], "2027-03-04")
    wait(5s)
    expect listed(tab) == [
      "Cy missed 3 of 4 conversations",
      "Tuesday, March 2, 2027 | Coffee | Desks | Nobody",
      monday,
    ]
    expect tab.texts(css(".unlisted"))
      == ["1 that they missed isn't listed, since it's in a private topic that you aren't on."]

    ann.recap(pay, [ann], "2027-03-05")
    cy.add_leave(1, 2)
    wait(5s)
    expect listed(tab) == ["Cy missed 2 of 3 conversations"]
    expect tab.texts(css(".unlisted"))
      == ["2 that they missed aren't listed, since they're in private topics that you aren't on."]

    coco.disable(cy)
    wait(5s)
    expect listed(tab) == ["That figure isn't in the grid"]
  })
}

test "a member or a visitor who goes to a list's address is shown none of it" with test_tabs {
  play(() => {
    Desks { ann, cy, .. } = three_recaps()
    for client in [ann.client, cy.client, anonymous()] {
      tab = client.open_tab("/grid/{cy.id}")
      expect listed(tab).is_empty() and not tab.screen().contains("Cy missed")
    }
  })
}
