// Ann's topic, which also concerns Bo and Cy, after each of these people has done that.
pub fn topic_after(steps: [(Text, Event)]) -> Topic {
  var topic = Topic { owner: "ann", concerned: ["ann", "bo", "cy"], is_private: false }
  for (author, event) in steps { topic.record(Entry { author, at: Moment.epoch(), event }) }
  topic
}

pub fn lunch_with(ticked: List<Text>) -> Event {
  day = time.date(Moment.epoch())
  :recap(Recap { day, place: :lunch, ticked, concerned: ["ann", "bo", "cy"] })
}

test "nobody is awaited until they've missed a recap" {
  expect topic_after([]).has_heard_everyone()
  expect topic_after([("ann", lunch_with(["ann", "bo", "cy"]))]).has_heard_everyone()
  expect topic_after([("bo", lunch_with(["bo"]))]).awaited() == ["ann", "cy"]
}

test "only a response that comes after the recap counts" {
  (lunch, response) = (lunch_with(["ann", "bo"]), each(Event.reply, Event.nothing_to_add))
  expect topic_after([("ann", lunch), ("cy", response)]).has_heard_everyone()
  expect topic_after([("ann", lunch), ("ann", lunch), ("cy", response)]).has_heard_everyone()
  expect topic_after([("ann", lunch), ("cy", response), ("ann", lunch)]).awaited() == ["cy"]
}

test "being at a later conversation, or writing it up, doesn't answer an earlier one" {
  topic = topic_after([("ann", lunch_with(["ann", "bo"])), ("cy", lunch_with(["ann", "cy"]))])
  expect topic.awaited() == ["bo", "cy"]
}

test "a correction gives its author a turn, unless they've responded since that recap" {
  lunch = lunch_with(["ann", "bo", "cy"])
  expect topic_after([("ann", lunch), ("cy", :correction(0))]).awaited() == ["cy"]
  expect topic_after([("ann", lunch), ("cy", :reply), ("cy", :correction(0))]).has_heard_everyone()
}
