// What's proved about being away. None of this runs, and its definition is taken from NOTES.md, so
// it shares no helper with the code.
import time
import ./state { State }

pub spec fn counts_as_away(db: State, person: Str, day: time.Date) -> Bool {
  db.colleagues.row(person)?.has_left == false
    and db.leave.row(person) is some(leave)
    and any spell in leave.spells { spell.days.first <= day <= spell.days.last }
}

// The date is shown just while they're away. They're away on each day up to it, and not on the
// next.
pub fn the_date_ends_an_unbroken_run(
  db: State,
  person: Str,
  now: Moment,
  day: time.Date,
) -> time.Date? {
  claim (result is not none) == counts_as_away(db, person, time.date(now))
  claim if result is some(until) {
    time.date(now) <= until
      and (if time.date(now) <= day <= until { counts_as_away(db, person, day) })
      and if time.days_between(until, day) == 1 { not counts_as_away(db, person, day) }
  }

  db.away_until(person, now)
}
