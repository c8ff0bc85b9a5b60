import calls { Edit, Seen }
import server/access_test { Customer }
import server/scenarios { Reply, anonymous }
import server/two_worlds
import ./absences { Figure }
import ./account { signed_in }
import ./closing
import ./main { play }
import ./office { Actor, first_admin, hire, lunch, on_day }
import ./people { invited }
import ./recaps { Report }
import ./topics { Details }
import ./seating
import ./reminders
import ./leave
import ./spells { Days }
import ./misses

// This fails if a user can see or change what's another's, or use what's only for staff. It finds
// each export by itself. The list has what the team is meant to share.
test "each route keeps users apart" with scenarios {
  set_time_limit(5m)
  access_test.run(play, set_up_users, [
    :shared("/_calls/reset/*"),
    :shared("/_calls/board/list"),
    :shared("/_calls/team/everyone"),
    :shared("/_calls/thread/get"),
    :shared("/_calls/seating/join"),
    :shared_input("POST /_calls/topics/start", "colleagues"),
  ])
}

// The test above lets a `:shared` route send anything. This one plays a scene twice, changing only
// a secret, and fails if any route then sends an outsider something different.
test "only coordinators can tell what a member's email address is" with scenarios {
  set_time_limit(5m)
  two_worlds.run(play, worlds => {
    (admin, (bo, _)) = (signed_in("admin"), invited("bo"))
    _ = worlds.secretly_either(
      owner: admin,
      outsiders: [bo, anonymous()],
      () => admin.post_call(Server.people.invite("Ann", "ann@example.com", :member)),
      () => admin.post_call(Server.people.invite("Ann", "amy@example.com", :member)),
    )
  })
}

test "nobody outside a private topic can tell what it says, whatever their role" with scenarios {
  set_time_limit(5m)
  two_worlds.run(play, worlds => {
    (ann, bo, di) = (hire("Ann"), hire("Bo"), hire("Di", :coordinator))
    _ = worlds.secretly_either(
      owner: ann.client,
      outsiders: [bo.client, di.client, signed_in("admin"), anonymous()],
      () => confide(ann, "raises"),
      () => confide(ann, "layoff"),
    )
  })
}

test "a figure's list doesn't tell of a private conversation's topic, day or place" with scenarios {
  set_time_limit(5m)
  two_worlds.run(play, worlds => {
    (ann, cy, coco) = (hire("Ann"), hire("Cy"), hire("Coco", :coordinator))
    ann.recap(ann.start("Desks", [cy]), [ann], "2027-02-26")

    // One of these would be listed before that conversation, and the other after it.
    _ = worlds.secretly_either(
      owner: ann.client,
      outsiders: [coco.client, signed_in("admin")],
      () => meet_without(cy, ann, "raises", lunch([ann], "2027-02-27")),
      () => meet_without(cy, ann, "layoff", Report { ..lunch([ann], "2027-02-25"), place: :desk }),
    )

    for colleague in [none, some(ann.id)] {
      figure = Figure { person: cy.id, colleague }
      expect coco.client.send(Server.misses.list(figure, :month, 1))?.unlisted == 1
    }
  })
}

fn meet_without(absent: Actor, owner: Actor, title: Str, report: Report) -> Reply {
  owner.client.post_call(Server.recaps.post(owner.start(title, [absent], is_private: true), report))
}

// Coordinators can, since the grid counts it.
test "no member outside a private topic can tell that it's there" with scenarios {
  set_time_limit(5m)
  two_worlds.run(play, worlds => {
    (ann, bo) = (hire("Ann"), hire("Bo"))
    _ = worlds.secretly(owner: ann.client, outsiders: [bo.client], () => confide(ann, "raises"))
  })
}

test "someone who has stepped off a private topic can't tell what happens there next"
    with scenarios {
  set_time_limit(5m)
  two_worlds.run(play, worlds => {
    (ann, bo) = (hire("Ann"), hire("Bo"))
    pay = ann.start("Pay", [bo], is_private: true)
    ann.recap(pay, [ann, bo])
    bo.step_off(pay)
    _ = worlds.secretly(owner: ann.client, outsiders: [bo.client], () => {
      ann.correct(pay, 1)
      ann.reply(pay, "layoff")
      ann.recap(pay, [ann])
      ann.client.post_call(Server.closing.close(Seen.of(ann.thread(pay).revision), "Done."))
    })

    bo.correct(pay, 1)
  })
}

test "whoever enables an account can't tell that it was put back on a private topic"
    with scenarios {
  set_time_limit(5m)
  two_worlds.run(play, worlds => {
    (ann, cy, coco) = (hire("Ann"), hire("Cy"), hire("Coco", :coordinator))
    pay = ann.start("Pay", [cy], is_private: true)
    ann.recap(pay, [ann])
    coco.disable(cy)
    _ = worlds.secretly(owner: ann.client, outsiders: [coco.client], () => {
      ann.take_off(pay, cy)
      ann.client.post_call(Server.closing.close(Seen.of(ann.thread(pay).revision), "Done."))
    })

    coco.client.send(Server.people.set_disabled(cy.id, false))
    _ = coco.client.send(Server.misses.list(Figure { person: cy.id }, :all_time, 1))
  })
}

test "nobody else can tell when someone's leave began, or of any that's past or to come"
    with scenarios {
  set_time_limit(5m)
  two_worlds.run(play, worlds => {
    (ann, cy, coco) = (hire("Ann"), hire("Cy"), hire("Coco", :coordinator))
    _ = ann.start("Desks", [cy, coco])
    cy.add_leave(1, 12)
    _ = worlds.secretly(
      owner: cy.client,
      outsiders: [ann.client, coco.client, signed_in("admin")],
      () => {
        cy.add_leave(14, 22)
        cy.client.post_call(Server.leave.add(Days {
          first: on_day("2027-02-20"),
          last: on_day("2027-02-28"),
        }))
      },
    )
  })
}

fn confide(owner: Actor, secret: Str) -> Reply {
  id = owner.client.send(Server.topics.start(secret, secret, [], true))
  later = Details { title: "More {secret}", background: secret }
  _ = owner.client.send(Server.topics.reword(id, Edit.of(owner.thread(id).details, later)))
  owner.client.post_call(Server.recaps.post(id, Report { ..lunch([owner]), words: secret }))
}

// List what a lower role may use after `except`, so that a route that's added later is refused too.
const only_for_admins = """
  /_calls/people/* except /_calls/people/list /_calls/people/invite /_calls/people/withdraw
  /_calls/people/set_disabled
  """

// This is called for each of two users, on one server. If the test can't make an export work, it
// prints a line to add here, and a release waits for that.
fn set_up_users(name: Str) -> Customer {
  (user, signed_out, admin) = (hire(name), invited("old-{name}").0, first_admin())
  expect signed_out.post("/_calls/sign_out", "").status() == 204
  ((clerk, _), (leaver, leaver_id)) =
    (invited("clerk-{name}", :coordinator), invited("left-{name}", :coordinator))
  work_on_private_topics(name, user, admin, leaver_id)
  plan_leave(user)
  Customer {
    people: [user.client],
    staff: [copy admin.client, copy clerk],  // They may see every user's data.
    staff_only: ["/_calls/people/*", "/_calls/grid/*", "/_calls/misses/*"],
    refused: [(signed_out, "/_calls/account/me"), (clerk, only_for_admins)],
    leavers: [(leaver, admin.client.new_call(Server.people.set_disabled(leaver_id, true)))],
  }
}

fn plan_leave(user: Actor) {
  user.add_leave(20, 21)
  user.add_leave(25, 26)
  user.change_leave(20, 22)
  user.remove_leave()
}

// Sends each kind of call once, so that the test has a request to copy.
fn work_on_private_topics(name: Str, user: Actor, admin: Actor, colleague: Text) {
  former = hire("former-{name}")
  id = former.start("The pay of {name}", [user], is_private: true)
  admin.disable(former)
  user.client.send(Server.seating.take_over(id))
  user.take_off(id, former)
  user.close(id)
  user.reopen(id)

  // The test disables `colleague`, and a reminder needs someone else to wait for.
  user.client.send(Server.seating.add(id, [colleague, hire("absent-{name}").id]))
  position = user.thread(id).posts.size
  user.recap(id, [user])
  user.correct(id, position)
  user.client.send(Server.reminders.send(id))
  user.add_nothing(id)
  user.client.send(Server.recaps.post(id, Report { ..lunch([]), ticked: [colleague] }))

  traveler = hire("traveler-{name}")
  traveler.add_leave(1, 31)
  stalled = user.start("The rota of {name}", [traveler], is_private: true)
  user.recap(stalled, [user])
  user.go_ahead(stalled, "The plan of {name}")

  other_id = user.client.send(Server.topics.start("The desk of {name}", "", [colleague], true))
  user.client.send(Server.seating.hand_over(other_id, colleague))
  user.step_off(other_id)
  user.client.send(Server.seating.join(admin.start("Plants", [])))
}
