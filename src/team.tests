import server/scenarios { start }
import ./account { signed_in }
import ./colleague { Colleague }
import ./main { play }
import ./office { first_admin, hire }
import ./people { invited }
import ./topics

test "the team is listed by name, without those who have left" with scenarios {
  play(() => {
    var cy = hire("Cy")
    (admin, _) = (first_admin(), hire("bo"))
    expect admin.client.send(Server.team.everyone()).map(it => it.name) == ["Admin", "bo", "Cy"]
    admin.disable(cy)
    expect admin.client.send(Server.team.everyone()).map(it => it.name) == ["Admin", "bo"]
    admin.enable(edit cy, "Cy")
    expect admin.client.send(Server.team.everyone()).size == 3
  })
}

test "no two colleagues share a name" with scenarios {
  play(() => {
    var ann = hire("Ann")
    (admin, bo) = (first_admin(), hire("Bo").client)
    expect bo.send(Server.account.rename(calls.Edit.of("Bo", " ANN"))) fails e and e.field == "name"
    expect admin.invite("ann", "other@example.com") fails e and e.field == "name"

    // A name is free once its owner has left, and then it stands in the way of their return.
    admin.disable(ann)
    expect bo.send(Server.account.rename(calls.Edit.of("Bo", " Ann "))) == "Ann"
    expect admin.enable(edit ann, "Ann") fails e and e.message.contains("is now called Ann")
  })
}

test "nobody takes a name that's drawn just as a colleague's is" with scenarios {
  play(() => {
    (admin, (bo, _)) = (signed_in("admin"), invited("Bo"))
    admin.send(Server.people.invite("Ann Lee", "ann@example.com", :member))
    disguised: UserName = each("Ann  Lee", "Ann\u{a0}Lee", "Ann Lee\u{200b}")
    expect bo.send(Server.account.rename(calls.Edit.of("Bo", disguised))) fails e
      and e.field == "name"
    expect admin.send(Server.people.invite(disguised, "other@example.com", :member)) fails e
      and e.field == "name"
  })
}

// A page draws any run of the first as one gap, and the second as nothing.
const gaps = characters_where(it => it.is_space())

const unseen = characters_where(it => {
  unicode.is_default_ignorable(it) or (unicode.category(it) is :control and not it.is_space())
})

fn characters_where(is_wanted: fn(Char) -> Bool) -> List<Char> {
  List.filled_by(0x10000, code => Char.of(u32(code))).filter_map(it => it).filter(is_wanted)
}

fn team_of_ann() -> State {
  var db = State {}
  db.colleagues.insert("ann", Colleague { name: "Ann Lee" })
  db
}

test "a name is taken, whatever gaps and unseen characters it's typed with" (
  gap: u16,
  more_gaps: [u16; 2],
  hidden: List<(u8, u16)>,
) {
  var parts: List<Text> = ["A", "n", "n", "{gaps[gap % gaps.size]}", "L", "e", "e"]
  for choice in more_gaps { parts[3].push_char(gaps[choice % gaps.size]) }
  for (place, choice) in hidden {
    parts[place % parts.size].push_char(unseen[choice % unseen.size])
  }

  expect is_name_taken(team_of_ann(), "bo", parts.join(""))
}

test "a name is saved tidied, and keeps what its script needs" {
  db = team_of_ann()
  expect free_name(db, "bo", " Bo \n Lee\u{0}") == "Bo Lee"
  expect free_name(db, "bo", "\u{202e}eeL nnA") == "eeL nnA"
  expect free_name(db, "bo", "علی\u{200c}رضا") == "علی\u{200c}رضا"
  expect free_name(db, "bo", "Änn Lee") == "Änn Lee"
  expect free_name(db, "bo", "\u{200e}") fails e and e.message == "Enter a name."
}

test "each admin that the settings add has a name of their own" with scenarios {
  play(() => {
    start(["ADMIN_EMAIL=second@example.com"])
    start(["ADMIN_EMAIL=third@example.com"])
    expect signed_in("third").send(Server.team.everyone()).map(it => it.name)
      == ["Admin", "Admin 2", "Admin 3"]
  })
}

test "an invitee who is disabled or withdrawn is off the team" with scenarios {
  play(() => {
    admin = signed_in("admin")
    invitation = Server.people.invite("Ann", "ann@example.com", :member)
    admin.send(invitation)
    ann = copy admin.send(Server.team.everyone())[1].id
    admin.send(Server.people.set_disabled(ann, true))
    _ = admin.post_call(invitation)
    expect admin.send(Server.team.everyone()).size == 1

    admin.send(Server.people.set_disabled(ann, false))
    admin.send(Server.people.withdraw(ann))
    expect admin.send(Server.team.everyone()).size == 1
  })
}

test "inviting an address again renames its account, which stays on its topics" with scenarios {
  play(() => {
    (ann, coco) = (hire("Ann"), hire("Coco", :coordinator))
    eve = coco.invite("Eve", "eve@example.com")
    desks = ann.client.send(Server.topics.start("Desks", "", [eve], false))
    expect coco.invite("Zed", "eve@example.com") == eve
    expect coco.client.send(Server.people.list()).map(it => it.name).sorted()
      == ["Admin", "Ann", "Coco", "Zed"]
    expect ann.thread(desks).seats.map(seat => seat.person.name) == ["Ann", "Zed"]
  })
}
