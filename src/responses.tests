import server/scenarios
import ./main { play }
import ./office { hire }

with scenarios

test "each person takes only their own turn" {
  play(() => {
    (ann, bo, cy, boss) = (hire("Ann"), hire("Bo"), hire("Cy"), hire("Boss", :admin))
    desks = ann.start("Desks", [bo, cy])
    ann.recap(desks, [ann])

    // This is the very call that Bo's page would send.
    bos_call = Server.responses.add_nothing(Seen.of(bo.thread(desks).prompt))
    expect boss.client.send(bos_call) fails e and e.kind is :forbidden
    cy.client.send(bos_call)
    ann.reply(desks, "Bo told me that he's fine with it.")
    expect ann.awaited(desks) == ["Bo"]

    bo.reply(desks, "I'm not.")
    expect ann.thread(desks).seats.map(it => it.turn) == [:was_there, :replied, :nothing_to_add]
    expect bo.add_nothing(desks) fails e and e.message == "This topic isn't waiting for you."

    // His old reply isn't shown as his answer to a new recap.
    ann.recap(desks, [ann, cy])
    bo.add_nothing(desks)
    expect ann.thread(desks).seats[1].turn is :nothing_to_add
  })
}

test "a response from a screen that hasn't shown the latest missed recap is refused" {
  play(() => {
    (ann, bo) = (hire("Ann"), hire("Bo"))
    desks = ann.start("Desks", [bo])
    ann.recap(desks, [ann])
    behind = Seen.of(bo.thread(desks).prompt)
    ann.recap(desks, [ann], "2027-02-01")
    expect bo.client.send(Server.responses.add_nothing(behind)) fails e
      and e.message.contains("new recap")
    expect bo.client.send(Server.responses.reply(behind, "Fine.")) fails e
      and e.message.contains("new recap")
    expect ann.awaited(desks) == ["Bo"]
  })
}

test "a response can't slip in behind a recap that ticks its sender, since the tick may be wrong" {
  play(() => {
    (ann, bo) = (hire("Ann"), hire("Bo"))
    desks = ann.start("Desks", [bo])
    ann.recap(desks, [ann])
    behind = Seen.of(bo.thread(desks).prompt)
    ann.recap(desks, [ann, bo])
    response = each(Server.responses.add_nothing(behind), Server.responses.reply(behind, "Fine."))
    expect bo.client.send(response) fails e and e.message.contains("new recap")
    bo.correct(desks, 2)
    expect ann.awaited(desks) == ["Bo"]
  })
}
