// These tests break each rule in `State.rules` on purpose. The mutations never do, so nothing else
// would notice if a rule were weakened or removed.

// Returns whether the rules let `user_id` make this edit, starting from a State in which Ann has
// one topic.
fn is_allowed(user_id: Str, role: Int = 0, make_edit: fn(edit State)) -> Bool {
  var before = State {}
  desks = Topic { owner: "ann", concerned: ["ann", "bo"], is_private: false }

  before.topics.insert("desks", desks)
  var after = copy before, tx = saved_state.fake_tx(user_id, Moment.epoch(), role)
  make_edit(edit after)
  saved_state.run_rules(before, after, edit tx)
  tx.broken_rule is none  // It's an Error, whose text() is the rule's message, or else its name.
}

test "only a coordinator can change someone else's details" {
  gone = Colleague { name: "Ann", has_left: true }
  expect is_allowed("ann", current => current.colleagues.put("ann", gone))
  expect not is_allowed("bo", current => current.colleagues.put("ann", gone))
  expect is_allowed("bo", Role.coordinator.rank(), current => current.colleagues.put("ann", gone))
}

test "only its owner can say what a topic is about" {
  subject = Private("desks", Subject { title: "Desks", background: "" })
  expect is_allowed("ann", current => current.subjects.put("desks", subject))
  expect not is_allowed("bo", current => current.subjects.put("desks", subject))
}
