// What's proved about a private topic, as seen by someone who isn't on it. None of this runs.
//
// Each function asks a query, changes the topic's words, and asks again. So a leak through a
// search, a count or a refusal would make its claim false too.
//
// The prover can compare two runs only if words are read outside any `for`, `filter` or walk of
// their table. That's why these queries read them in a `map`, apart from the rest of their work.
import server/backend { Now, Staff, User }
import server/private_rows { Private }
import ./absences { Figure }
import ./access { Action, is_off, is_outsider, is_ticked }
import ./board { Shelf }
import ./catch_up_mail
import ./catch_ups { CatchUp }
import ./grid { Period }
import ./misses
import ./state { State }
import ./thread
import ./topic { Entry }
import ./words { Subject }

// A topic's title and background, or the words of the entry at some position, or what it replaced.
// That entry may be of any kind, such as a reply or a provisional decision.
pub type Secret =
  | subject(Subject)
  | post(position: Int, words: Text)
  | replaced(position: Int, subject: Subject)

fn rewrite(edit db: State, id: Text, secret: Secret) {
  match secret {
    :subject(subject) => db.subjects.put(id, Private(id, subject))
    :post(position, words) => db.posts.put((id, position), Private(id, words))
    :replaced(position, subject) => db.replaced.put((id, position), Private(id, subject))
  }
}

type Outcome<T, E> = replied(T) | refused(E)

fn outcome<T, E>(ask: fn() -> T fails E) -> Outcome<T, E> {
  :replied(ask() catch failure { return :refused(failure) })
}

spec fn is_hidden(db: State, id: Text, user: User) -> Bool {
  db.topics.row(id) is some(topic) and is_off(topic, user.id)
}

spec fn is_their_recap(db: State, id: Text, user: User, secret: Secret) -> Bool {
  secret is :post(position, _)
    and db.topics.row(id) is some(topic)
    and is_ticked(topic, user.id, position)
}

pub fn no_thread_tells(
  edit db: State,
  user: User,
  id: Text,
  secret: Secret,
  now: Now,
  asked_id: Text,
) -> ProofOnly<Bool> fails nothing {
  proved require is_hidden(db, id, user) and not is_their_recap(db, id, user, secret)
  claim result

  before = outcome(() => thread.get(user, db, now, asked_id))
  rewrite(edit db, id, secret)
  after = outcome(() => thread.get(user, db, now, asked_id))
  proof_only(identical(before, after))
}

pub fn no_list_or_search_tells(
  edit db: State,
  user: User,
  id: Text,
  secret: Secret,
  now: Now,
  shelf: Shelf,
  search: Text,
  page: Int,
) -> ProofOnly<Bool> fails nothing {
  proved require is_hidden(db, id, user)
  claim result

  before = outcome(() => board.list(user, db, now, shelf, search, page))
  rewrite(edit db, id, secret)
  after = outcome(() => board.list(user, db, now, shelf, search, page))
  proof_only(identical(before, after))
}

pub fn no_duty_tells(
  edit db: State,
  user: User,
  id: Text,
  secret: Secret,
  now: Now,
) -> ProofOnly<Bool> fails nothing {
  proved require is_hidden(db, id, user)
  claim result

  before = outcome(() => board.duties(user, db, now))
  rewrite(edit db, id, secret)
  after = outcome(() => board.duties(user, db, now))
  proof_only(identical(before, after))
}

pub fn no_grid_tells(
  edit db: State,
  staff: Staff,
  id: Text,
  secret: Secret,
  now: Now,
  period: Period,
) -> ProofOnly<Bool> fails nothing {
  claim result

  before = outcome(() => grid.get(staff, db, now, period))
  rewrite(edit db, id, secret)
  after = outcome(() => grid.get(staff, db, now, period))
  proof_only(identical(before, after))
}

pub fn no_figure_list_tells(
  edit db: State,
  staff: Staff,
  id: Text,
  secret: Secret,
  now: Now,
  figure: Figure,
  period: Period,
  page: Int,
) -> ProofOnly<Bool> fails nothing {
  proved require db.topics.row(id) is some(topic) and is_off(topic, staff.id)
  claim result

  before = outcome(() => misses.list(staff, db, now, figure, period, page))
  rewrite(edit db, id, secret)
  after = outcome(() => misses.list(staff, db, now, figure, period, page))
  proof_only(identical(before, after))
}

// This holds even for someone who is on the topic, since mail leaves the app.
pub fn no_catch_up_tells(
  edit db: State,
  id: Text,
  secret: Secret,
  site_url: Href,
  catch_up: CatchUp,
) -> ProofOnly<Bool> fails nothing {
  proved require db.topics.row(id)?.is_private == true
  claim result

  before = catch_up_mail.write(db, site_url, catch_up)
  rewrite(edit db, id, secret)
  after = catch_up_mail.write(db, site_url, catch_up)
  proof_only(identical(before, after))
}

// Its people, ticks and history are hidden too: an outsider is answered as if it weren't there.
pub fn a_hidden_thread_looks_missing(
  edit db: State,
  user: User,
  id: Text,
  now: Now,
) -> ProofOnly<Bool> fails nothing {
  proved require db.topics.row(id) is some(topic) and is_outsider(topic, user.id)
  claim result

  before = outcome(() => thread.get(user, db, now, id))
  db.topics.remove(id)
  after = outcome(() => thread.get(user, db, now, id))
  proof_only(identical(before, after))
}

// Nor does anything that the others go on to do, such as closing it, until they're put back on it.
pub fn no_later_entry_tells(
  edit db: State,
  user: User,
  id: Text,
  entry: Entry,
  now: Now,
) -> ProofOnly<Bool> fails nothing {
  proved require is_hidden(db, id, user) and entry.author != user.id

  // `State.rules` sees to it that only those on a private topic are ticked in it.
  proved require if entry.event is :recap(recap) { not recap.ticked.has(user.id) }
  claim result or not is_hidden(db, id, user)

  before = outcome(() => thread.get(user, db, now, id))
  was = db.topics.get(id) else return proof_only(true)
  var topic = copy was
  topic.record(entry)
  proof access.others_leave_ticks_alone(id, was, topic, user.id, entry)
  db.topics.put(id, topic)
  after = outcome(() => thread.get(user, db, now, id))
  proof_only(identical(before, after))
}

// Whatever else they try but a correction, they're refused as if the topic weren't there.
pub fn no_refusal_tells(edit db: State, user: User, id: Text, action: Action) -> ProofOnly<Bool>
    fails nothing {
  proved require is_hidden(db, id, user) and action is not :correct
  claim result

  before = outcome(() => access.topic_to(db, user, id, action))
  db.topics.remove(id)
  after = outcome(() => access.topic_to(db, user, id, action))
  proof_only(identical(before, after))
}
