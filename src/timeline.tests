import ./topic { topic_after }

test "an edit from before wordings were kept shows with nothing that it replaced" {
  var db = State {}
  db.topics.insert("desks", topic_after([("ann", :reworded)]))
  reading = access.find(db, "bo", "desks") else panic("it's public")
  expect posts(db, reading).map(post => post.happening) == [:rewording(none)]
}
