// Scenes in which someone comes back from leave.
import calls { Seen }
import server/scenarios {
  Checkpoint, checkpoint, kill, move_clock, power_loss, set_peer, start, wait,
}
import ./account
import ./leave
import ./main { play }
import ./office { Actor, hire, lunch, race, skip_to }
import ./recaps

with scenarios

// The lines of each mail to Cy, without the blank ones and the closing.
fn letters(since: Checkpoint) -> List<List<Text>> {
  wait(20s)
  since.outgoing_calls("MAIL Cy@example.com").map(call => {
    scenarios.last_as_reply([call]).body
      .lines()
      .filter(line => not line.is_blank() and not line.starts_with("You can turn"))
      .map(line => Text(line))
  })
}

fn link(topic: Str) -> Text { "https://app.example/topics/{topic}" }

const waiting = "Waiting for your response:"
const meanwhile = "While you were away:"
const listed = "You were listed on it."
const missed = "You missed a conversation."
const ticked = "You were ticked as present in a recap. If that's wrong, correct it."

// Returns Cy, and Ann's topic, which was already waiting for him when he entered this leave.
fn desks_and_leave(first: Int, last: Int) -> (Actor, Text) {
  (ann, cy) = (hire("Ann"), hire("Cy"))
  desks = ann.start("Desks", [cy])
  ann.recap(desks, [ann])
  wait(1m)
  cy.add_leave(first, last)
  (cy, desks)
}

test "one catch-up comes when a run of leave ends, with what's waiting and then the rest" {
  play(() => {
    (ann, cy) = (hire("Ann"), hire("Cy"))
    cy.add_leave(1, 5)
    cy.add_leave(6, 12)
    since = checkpoint()
    (logo, desks, rota) = (ann.start("Logo", []), ann.start("Desks", [cy]), ann.start("Rota", [cy]))
    _ = ann.start("Plants", [])
    for topic in [logo, logo, desks] { ann.recap(topic, [ann, cy]) }
    for topic in [desks, rota] { ann.recap(topic, [ann]) }
    ann.go_ahead(desks)
    cy.add_nothing(rota)
    ann.close(rota)
    ann.reopen(rota)
    ann.close(rota)

    skip_to(6)
    skip_to(12)
    wait(14h + 50m)
    expect letters(since).is_empty()
    wait(10m)
    expect letters(since) == [
      [
        waiting,
        "Desks",
        "{listed} {ticked} {missed} It got a provisional decision.",
        link(desks),
        meanwhile,
        "Logo",
        ticked,
        link(logo),
        "Rota",
        "{listed} {missed} It was reopened. It was closed, with a decision.",
        link(rota),
      ],
    ]

    kill()
    start([])
    skip_to(14)
    expect letters(since).size == 1

    // The next one doesn't repeat this one's news.
    cy.add_leave(14, 14)
    skip_to(15)
    expect letters(since)[1..] == [[waiting, "Desks", missed, link(desks)]]
  })
}

test "cutting leave short brings the catch-up at once, with no private title" {
  play(() => {
    (ann, cy) = (hire("Ann"), hire("Cy"))
    cy.add_leave(1, 12)
    since = checkpoint()
    pay = ann.start("Pay", [cy], is_private: true)
    ann.recap(pay, [ann, cy])
    ann.close(pay)
    skip_to(4)
    cy.change_leave(1, 4)
    expect letters(since).is_empty()
    cy.change_leave(1, 3)
    expect letters(since) == [
      [
        meanwhile,
        "A private topic",
        "{listed} {ticked} It was closed, with a decision.",
        link(pay),
      ],
    ]
    expect since.places_reached("Pay").is_empty()

    cy.correct(pay, 1)
    expect not ann.thread(pay).is_closed and ann.awaited(pay) == ["Cy"]
    skip_to(13)
    expect letters(since).size == 1
  })
}

test "of a private topic that they're off, it tells only of a tick or of being taken off" {
  play(() => {
    (ann, cy) = (hire("Ann"), hire("Cy"))
    cy.add_leave(1, 12)
    since = checkpoint()
    ids = ["Pay", "Layoffs", "Bonuses"].map(title => ann.start(title, [cy], is_private: true))
    ann.recap(ids[0], [ann, cy])
    cy.step_off(ids[0])
    ann.take_off(ids[1], cy)
    cy.step_off(ids[2])
    cy.remove_leave()
    expect letters(since) == [
      [
        meanwhile,
        "A private topic", ticked, link(ids[0]),
        "A private topic", "You were taken off it.", "https://app.example",
      ],
    ]
  })
}

type Silence = nothing_to_tell | mail_off | disabled | never_began | entered_late

test "no catch-up is sent if it's empty or unwanted, or if they were never away" {
  silence = each(Silence.all)
  play(() => {
    (cy, desks) = desks_and_leave(2, 12)
    since = checkpoint()
    if silence is :never_began | :entered_late { cy.remove_leave() }
    skip_to(3)
    match silence {
      :nothing_to_tell => cy.add_nothing(desks)
      :mail_off => cy.client.send(Server.account.set_wants_mail(false))
      :disabled => hire("Coco", :coordinator).disable(cy)
      :never_began => {}
      :entered_late => cy.add_leave(1, 2)
    }

    skip_to(13)
    expect letters(since).is_empty()
  })
}

test "a catch-up leaves out what happened while their mail was off or they were disabled" {
  is_disabled = each(false, true)
  play(() => {
    var cy = hire("Cy")
    coco = hire("Coco", :coordinator)
    (desks, rota) = (coco.start("Desks", [cy]), coco.start("Rota", [cy]))
    wait(1m)
    cy.add_leave(1, 12)
    since = checkpoint()
    coco.recap(desks, [coco, cy])
    if is_disabled {
      coco.disable(cy)
    } else {
      cy.client.send(Server.account.set_wants_mail(false))
    }

    coco.close(rota)
    wait(1m)
    if is_disabled {
      coco.enable(edit cy, "Cy")
    } else {
      cy.client.send(Server.account.set_wants_mail(true))
    }

    skip_to(13)
    expect letters(since) == [[meanwhile, "Desks", ticked, link(desks)]]
  })
}

test "someone whose leave ended while they were disabled gets nothing once they're enabled" {
  play(() => {
    var cy = desks_and_leave(1, 12).0
    (coco, since) = (hire("Coco", :coordinator), checkpoint())
    coco.disable(cy)
    skip_to(14)
    coco.enable(edit cy, "Cy")
    expect letters(since).is_empty()
  })
}

test "a catch-up comes once the server is running again, unless they're away again by then" {
  is_away_again = each(false, true)
  play(() => {
    (cy, desks) = desks_and_leave(2, 3)
    if is_away_again { cy.add_leave(5, 7) }
    since = checkpoint()
    kill()
    move_clock(24h * 5)
    start([])
    expect letters(since).is_empty() == is_away_again
    skip_to(8)
    expect letters(since) == [[waiting, "Desks", missed, link(desks)]]
  })
}

test "mail that a relay's outage holds up until they're away goes in their next catch-up" {
  play(() => {
    (ann, cy) = (hire("Ann"), hire("Cy"))
    set_peer("smtp", :down)
    desks = ann.start("Desks", [cy])
    wait(1m)
    cy.add_leave(1, 12)
    rota = ann.start("Rota", [cy])
    cy.remove_leave()
    wait(1m)
    cy.add_leave(1, 2)
    wait(20m)
    set_peer("smtp", :ok)
    since = checkpoint()
    wait(20m)
    expect letters(since).is_empty()
    skip_to(3)
    expect letters(since) == [[meanwhile, "Desks", listed, link(desks), "Rota", listed, link(rota)]]
  })
}

test "a tick that races the end of their leave is in just one mail" {
  play(() => {
    (ann, cy) = (hire("Ann"), hire("Cy"))
    desks = ann.start("Desks", [cy])
    wait(1m)
    cy.add_leave(1, 12)
    since = checkpoint()
    racers = [
      (copy ann, Server.recaps.post(desks, lunch([ann, cy]))),
      (copy cy, Server.leave.remove(Seen.of(cy.spells()[0]))),
    ]
    race(racers, statuses => {
      expect statuses == [200, 200]
      sent = letters(since)
      expect sent == [[meanwhile, "Desks", ticked, link(desks)]]
        or sent
          == [["Desks", "A recap has you as present. If that's wrong, correct it.", link(desks)]]
    })
  })
}

test "a catch-up outlasts a power failure, and is sent once the relay is back" {
  play(() => {
    (_, desks) = desks_and_leave(1, 2)
    set_peer("smtp", :down)
    skip_to(3)
    power_loss()
    set_peer("smtp", :ok)
    since = checkpoint()
    start([])
    wait(1h)
    expect letters(since) == [[waiting, "Desks", missed, link(desks)]]
  })
}
