// When someone who was away gets their catch-up. catch_up_mail.stet writes and sends each one.
import json { Json }
import time
import server/backend { Tx }
import server/jobs
import server/store
import ./notices { Reason }
import ./state { State }

pub data ReturnIndexes { due: store.Due }

pub ReturnIndexes is store.Indexes<Text, Moment> {
  fn add_keys(edit self, _person: Text, due: Moment) { @due.add(due) }
}

// What they'd have been emailed about one topic.
pub data News { topic: Text, reasons: List<Reason> }

pub data CatchUp { person: Text, news: List<News> }

pub CatchUp is Json { is_saved = true }

pub data CatchUps {}

pub CatchUps is jobs.Queue {
  name = "catch_ups"
  Value = CatchUp
}

// Call this just after their leave has changed. If they were away, that may have cut it short,
// which `welcome_back` finds out. A spell that's already over never makes a return due.
pub fn plan(edit db: State, person: Text, was_away: Bool, now: Moment) {
  is_overdue = db.returns.get(person) is some(due) and due <= now
  if was_away or is_overdue { db.returns.put(person, now) } else { plan_next(edit db, person, now) }
}

fn plan_next(edit db: State, person: Text, now: Moment) {
  match db.leave_of(person).end_of_run(time.date(now))?.plus_days(1) {
    some(day_back) => db.returns.put(person, day_back.start_of_day())
    none => db.returns.remove(person)
  }
}

// This runs when their return is due. They may be away after all, and then it waits for the next.
pub fn welcome_back(edit db: State, edit tx: Tx, person: Text) {
  plan_next(edit db, person, tx.now)
  if db.is_away(person, tx.now) { return }
  held = db.held_notices.remove_range(:under(person))
  news = held.map((((_, topic), reasons)) => News { topic, reasons })
  if db.takes_mail(person) { CatchUps {}.add(edit tx, person, CatchUp { person, news }) }
}

// For a catch-up that was still unsent when they went away again.
pub fn put_off(edit db: State, edit tx: Tx, catch_up: CatchUp) {
  person = catch_up.person
  if not db.is_away(person, tx.now) { return CatchUps {}.add(edit tx, person, catch_up) }
  for news in catch_up.news {
    for reason in news.reasons { notices.hold(edit db, person, news.topic, reason) }
  }
}
