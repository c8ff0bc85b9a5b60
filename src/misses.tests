import calls { Edit }
import server/scenarios { anonymous }
import ./account { signed_in }
import ./main { play }
import ./office { Actor, hire, lunch, skip_to }
import ./recaps { Report }
import ./seating
import ./topics { Details }

with scenarios

pub data Desks { ann: Actor, bo: Actor, cy: Actor, coco: Actor, id: Text }

// It's Wednesday 10 March, and Ann's topic has three recaps, in positions 1 to 3.
pub fn three_recaps() -> Desks {
  (ann, bo, cy, coco) = (hire("Ann"), hire("Bo"), hire("Cy"), hire("Coco", :coordinator))
  skip_to(10)
  id = ann.start("Desks", [bo, cy])
  ann.recap(id, [ann, bo], "2027-03-01")
  ann.client.send(Server.recaps.post(id, Report { ..lunch([ann], "2027-03-02"), place: :coffee }))
  ann.recap(id, [ann, bo, cy], "2027-03-03")
  Desks { ann, bo, cy, coco, id }
}

fn total(person: Actor) -> Figure { Figure { person: person.id } }

fn cell(person: Actor, colleague: Actor) -> Figure {
  Figure { person: person.id, colleague: colleague.id }
}

fn ask(reader: Actor, figure: Figure, period: Period = :quarter, page: Int = 1) -> Misses {
  reader.client.send(Server.misses.list(figure, period, page)) else panic("there's no such figure")
}

// Its figure, and then each of its lines.
fn Misses.told(self) -> List<Text> {
  [Text("{@tally.missed} of {@tally.out_of}")]
    + @lines.map(it => Text("{it.day} {it.place.name} {it.title}: {it.present.join(", ")}"))
}

const monday = "2027-03-01 lunch Desks: Ann, Bo"
const tuesday = "2027-03-02 coffee Desks: Ann"

test "a total lists what they missed, and a cell those that its colleague was at" {
  play(() => {
    Desks { ann, bo, cy, coco, id } = three_recaps()
    expect ask(coco, total(cy)).told() == ["2 of 3", tuesday, monday]
    expect ask(coco, total(cy)).lines.map(it => it.topic_id) == [id, id]
    expect ask(coco, cell(cy, ann)).told() == ["2 of 3", tuesday, monday]
    expect ask(coco, cell(cy, bo)).told() == ["1 of 2", monday]
    expect ask(coco, total(ann)).told() == ["0 of 3"]
    expect ask(coco, cell(bo, cy)).told() == ["0 of 1"]
    expect ask(coco, cell(cy, cy)).told() == ["0 of 0"]
  })
}

test "a corrected tick counts as missed, and its sender is no longer among those who were there" {
  play(() => {
    Desks { bo, cy, coco, id, .. } = three_recaps()
    wednesday = "2027-03-03 lunch Desks: Ann, Bo"
    cy.correct(id, 3)
    expect ask(coco, total(cy)).told() == ["3 of 3", wednesday, tuesday, monday]
    bo.correct(id, 1)
    expect ask(coco, cell(cy, bo)).told() == ["1 of 1", wednesday]
    expect ask(coco, total(cy)).told()
      == ["3 of 3", wednesday, tuesday, "2027-03-01 lunch Desks: Ann"]
  })
}

test "a conversation in their leave isn't listed" {
  play(() => {
    Desks { cy, coco, .. } = three_recaps()
    cy.add_leave(2, 2)
    expect ask(coco, total(cy)).told() == ["1 of 2", monday]
    cy.remove_leave()
    expect ask(coco, total(cy)).told() == ["2 of 3", tuesday, monday]
  })
}

test "one from before they were added isn't listed, and a day's last recap comes first" {
  play(() => {
    Desks { ann, bo, cy, coco, id } = three_recaps()
    rota = bo.start("Rota", [ann])
    bo.recap(rota, [bo], "2027-03-04")
    bo.client.send(Server.seating.add(rota, [cy.id]))
    bo.recap(rota, [bo], "2027-03-02")
    expect ask(coco, total(cy)).told() == ["3 of 4", "2027-03-02 lunch Rota: Bo", tuesday, monday]

    // The order isn't that of the topics.
    ann.recap(id, [ann], "2027-03-02")
    expect ask(coco, total(cy)).told()[1..]
      == ["2027-03-02 lunch Desks: Ann", "2027-03-02 lunch Rota: Bo", tuesday, monday]
  })
}

test "a closed topic is listed under its current title, with those who have since left" {
  play(() => {
    Desks { ann, bo, cy, coco, id } = three_recaps()
    seating = Details { title: "Seating", background: "" }
    _ = ann.client.send(Server.topics.reword(id, Edit.of(ann.thread(id).details, seating)))
    bo.add_nothing(id)
    cy.add_nothing(id)
    ann.close(id)
    coco.disable(bo)
    expect ask(coco, total(cy)).told()
      == ["2 of 3", "2027-03-02 coffee Seating: Ann", "2027-03-01 lunch Seating: Ann, Bo"]

    // The grid no longer has a row or a column for Bo.
    for figure in [total(bo), cell(cy, bo), cell(bo, ann), Figure { person: "nobody" }] {
      expect coco.client.send(Server.misses.list(figure, :quarter, 1)) is none
    }
  })
}

test "a list keeps to the chosen period" {
  play(() => {
    Desks { ann, cy, coco, id, .. } = three_recaps()
    for day in ["2027-02-08", "2027-02-09"] { ann.recap(id, [ann], day) }
    (eighth, ninth) = ("2027-02-08 lunch Desks: Ann", "2027-02-09 lunch Desks: Ann")
    expect ask(coco, total(cy), :month).told() == ["3 of 4", tuesday, monday, ninth]
    expect ask(coco, total(cy), :quarter).told() == ["4 of 5", tuesday, monday, ninth, eighth]
  })
}

test "a long list comes 20 lines at a time, and none comes twice" {
  play(() => {
    Desks { ann, cy, coco, id, .. } = three_recaps()
    for _ in 0..43 { ann.recap(id, [ann], "2027-03-05") }
    pages = [1, 2, 3].map(page => ask(coco, total(cy), page: page))
    expect pages.map(it => (it.lines.size, it.page_count)) == [(20, 3), (20, 3), (5, 3)]
    expect pages.flat_map(it => it.lines.map(shown => shown.position))
      == List.filled_by(43, i => 46 - i) + [2, 1]
    expect pages[2].told()[0] == "45 of 46" and pages[2].told()[4..] == [tuesday, monday]
    expect ask(coco, total(cy), page: Int.min_value()) == pages[0]
    expect ask(coco, total(cy), page: Int.max_value()) == pages[2]
  })
}

test "an admin gets a coordinator's lists, and members and visitors are refused them" {
  play(() => {
    Desks { ann, cy, coco, .. } = three_recaps()
    request = Server.misses.list(total(cy), :quarter, 1)
    expect signed_in("admin").send(request) == ask(coco, total(cy))
    expect ann.client.send(request) fails e and e.kind is :forbidden
    expect cy.client.send(request) fails e and e.kind is :forbidden
    expect anonymous().send(request) fails e and e.kind is :signed_out
  })
}

test "a private topic's conversations are only counted, unless the reader is on it" {
  play(() => {
    Desks { ann, bo, cy, coco, .. } = three_recaps()
    pay = ann.start("Pay", [cy], is_private: true)
    ann.recap(pay, [ann], "2027-03-04")
    expect ask(coco, total(cy)).told() == ["3 of 4", tuesday, monday]
    expect [total(cy), cell(cy, ann), cell(cy, bo)].map(it => ask(coco, it).unlisted) == [1, 1, 0]

    ann.client.send(Server.seating.add(pay, [coco.id]))
    ann.recap(pay, [coco], "2027-03-05")
    expect ask(coco, total(cy)).told()
      == ["4 of 5", "2027-03-05 lunch Pay: Coco", "2027-03-04 lunch Pay: Ann", tuesday, monday]
    expect ask(coco, total(cy)).unlisted == 0
    as_admin = signed_in("admin").send(Server.misses.list(total(cy), :quarter, 1))

    // Even a recap that ticked her has no line, since that would follow other people's corrections.
    coco.add_nothing(pay)
    coco.step_off(pay)
    expect ask(coco, total(cy)).told() == ["4 of 5", tuesday, monday]
    expect ask(coco, total(cy)).unlisted == 2 and as_admin == ask(coco, total(cy))
  })
}
