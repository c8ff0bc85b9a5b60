// The list of topics.
import text_search
import server/backend { Now, User }
import ./access { Reading }
import ./paging { Page }
import ./state { State }
import ./thread { Seat }
import ./topic { Topic }

pub type Shelf = open | mine | closed
pub type Stage = discussing | waiting | all_heard | closed

pub data Card {
  key id: Text,
  title: Text,
  owner: Text,
  is_private: Bool,
  stage: Stage,
  is_going_ahead: Bool,
  seats: List<Seat>,
  recaps: Int,
  replies: Int,
  changed_at: Moment,
  reader: Text,
}

// The topics that are waiting for this user, with the one that has been quiet longest first.
pub data Duties { to_answer: List<Card>, to_close: List<Card> }

export query duties(user: User, db: State, now: Now) -> Duties {
  (to_answer, to_close) = waiting_for(db, user)
  Duties {
    to_answer: to_answer.map(it => card(db, it, now)),
    to_close: to_close.map(it => card(db, it, now)),
  }
}

// Returns the topics that they have to answer, and those that they can close.
fn waiting_for(db: State, user: User) -> (List<Reading>, List<Reading>) {
  claim are_readable(db, user, result.0) and are_readable(db, user, result.1)

  open = readable(db, user).filter(it => not it.topic.is_closed).reversed()
  to_answer = open.filter(it => it.topic.awaits(user.id))
  to_close = open.filter(it => it.topic.owner == user.id and stage_of(it.topic) is :all_heard)
  (to_answer, to_close)
}

pub data Listing { cards: List<Card>, page: Size, page_count: Size }

// Gives the latest activity first. A page that's out of range gets the nearest one.
export query list(
  user: User,
  db: State,
  now: Now,
  shelf: Shelf,
  search: Text,
  page: Int,
) -> Listing {
  topics = readable(db, user)
  is_found = topics.map(it => is_on(shelf, it) and matches(db, it, search))
  (on_page, shown) = turn_to(page, topics, is_found)
  Listing {
    cards: on_page.map(it => card(db, it, now)),
    page: shown.number,
    page_count: shown.count,
  }
}

// Returns one page of the topics that were found. This is given the search's answers, and doesn't
// search as it filters, since the proofs in privacy_claims.stet can't follow words into a `filter`.
fn turn_to(page: Int, topics: [Reading], is_found: [Bool]) -> (List<Reading>, Page) {
  claim every shown in result.0 {
    any topic in topics { topic.id == shown.id }
  }

  found = List.filled_by(topics.size, i => i).filter(i => is_found[i])
  cut = Page(page, found.size)
  (found[cut.start..cut.end].map(i => topics[i]), cut)
}

spec fn are_readable(db: State, user: User, topics: [Reading]) -> Bool {
  every topic in topics { access.is_readable(db, user.id, topic.id) }
}

fn readable(db: State, user: User) -> List<Reading> {
  claim are_readable(db, user, result)

  var found = db.topics.all().keys().filter_map(id => access.find(db, user.id, id))
  found.sort_by(it => changed_at(it.topic))
  found.reverse()
  found
}

fn is_on(shelf: Shelf, reading: Reading) -> Bool {
  match shelf {
    :open => not reading.topic.is_closed
    :mine => not reading.topic.is_closed and reading.topic.concerns(reading.reader)
    :closed => reading.topic.is_closed
  }
}

// Each word of a search is looked for in every topic, so without a limit, one long search could
// keep the server busy. The rest of it is ignored.
const max_search_bytes = 200

// Whether each word is somewhere in what has been written in the topic.
fn matches(db: State, reading: Reading, search: Str) -> Bool {
  if search.is_blank() { return true }
  subject = reading.subject(db)
  posts = reading.topic.positions().map(position => {
    if db.posts.has((reading.id, position)) { reading.words_at(db, position) } else { "" }
  })

  written = text_search.fold("{subject.title} {subject.background} {posts.join(" ")}")
  wanted = text_search.fold(search.first_bytes(max_search_bytes))
  wanted.words().list().all(word => written.contains(word))
}

fn stage_of(topic: Topic) -> Stage {
  if topic.is_closed { return :closed }
  if not topic.has_recap() { return :discussing }
  if topic.has_heard_everyone() { :all_heard } else { :waiting }
}

fn changed_at(topic: Topic) -> Moment {
  topic.entries.last()?.at else panic("a topic starts with an entry")
}

fn card(db: State, reading: Reading, now: Moment) -> Card {
  topic = reading.topic
  Card {
    id: reading.id,
    title: reading.subject(db).title,
    owner: db.name_of(topic.owner),
    is_private: topic.is_private,
    stage: stage_of(topic),
    is_going_ahead: topic.going_ahead() is not none,
    seats: thread.seats(db, topic, now),
    recaps: topic.entries.count(entry => entry.event is :recap(_)),
    replies: topic.entries.count(entry => entry.event is :reply),
    changed_at: changed_at(topic),
    reader: reading.reader,
  }
}
