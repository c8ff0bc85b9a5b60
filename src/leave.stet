// Entering one's own leave. None of these names a person, so the caller can only speak for
// themselves.
import calls { Edit, Seen }
import server/backend { Tx, User }
import ./catch_ups
import ./spells { Days, Leave, Spell }
import ./state { State }

// The earliest comes first.
export query mine(user: User, db: State) -> List<Spell> { db.leave_of(user.id).spells }

export mutation add(_user: User, edit db: State, edit tx: Tx, days: Days) {
  claim succeeds
    == (days.first <= days.last and every other in (old db).leave_of((old tx).user_id).spells {
      other.days.last < days.first or days.last < other.days.first
    })

  var leave = db.leave_of(tx.user_id)
  leave.add(Spell { id: tx.new_id(), days })
  save(edit db, tx, leave)
}

export mutation change(
  _user: User,
  edit db: State,
  edit tx: Tx,
  id: Text,
  change: Edit<Days>,
) -> Days {
  var leave = db.leave_of(tx.user_id)
  days = change.over(saved_days(leave, id))
  leave.remove(id)
  leave.add(Spell { id, days })
  save(edit db, tx, leave)
  days
}

export mutation remove(_user: User, edit db: State, edit tx: Tx, seen: Seen<Spell>) {
  id = seen.value.id
  var leave = db.leave_of(tx.user_id)
  seen.check_unchanged(Spell { id, days: saved_days(leave, id) })
  leave.remove(id)
  save(edit db, tx, leave)
}

fn saved_days(leave: Leave, id: Str) -> Days {
  leave.days_of(id) else fail calls.not_found("You have no such leave.")
}

fn save(edit db: State, tx: Tx, take leave: Leave) {
  was_away = db.is_away(tx.user_id, tx.now)
  db.leave.put(tx.user_id, leave)
  catch_ups.plan(edit db, tx.user_id, was_away, tx.now)
}
