// The list of topics.
import server/backend { User }
import ./access
import ./state { State }

pub data Card { key id: Text, title: Text }

export query list(user: User, db: State) -> List<Card> {
  var cards = List<Card>()
  for id in db.topics.all().reversed().keys() {
    reading = access.find(db, user.id, id) else continue
    cards.push(Card { id, title: reading.subject(db).title })
  }

  cards
}
