// The coordinator's grid of who is most often missing from whose conversations.
import fields
import time
import server/backend { Now, Staff }
import ./absences { Absences, Figure, Tally }
import ./state { State }
import ./team { Teammate }

pub type Period = month | quarter | all_time

// One person's absences. `cells` has those from each column's conversations.
pub data Row { id: Text, name: Text, total: Tally, in_leave: Int, cells: List<Tally> }

pub Row is fields.Fields

// One of the grid's highest cells.
pub data Gap { figure: Figure, absent: Text, present: Text, tally: Tally }

pub data Grid {
  conversations: Int,
  with_someone_missing: Int,
  corrected_ticks: Int,
  columns: List<Teammate>,
  rows: List<Row>,
  widest_gaps: List<Gap>,
}

export query get(_staff: Staff, db: State, now: Now, period: Period) -> Grid {
  current = db.colleagues.all().keys().filter(id => db.is_on_team(id))
  leave = Map.of(current, id => (id, db.leave_of(id)))
  counts = absences.count(db.topics.all().values(), leave, first_day(period, now))
  present = Set.of(counts.by_pair.keys().map(pair => pair.1))
  columns = team.teammates(db, current.filter(id => present.has(id)))
  rows = team.teammates(db, counts.by_person.keys()).map(person => row_for(person, columns, counts))
  Grid {
    conversations: counts.conversations,
    with_someone_missing: counts.with_someone_missing,
    corrected_ticks: counts.corrected_ticks,
    columns,
    rows,
    widest_gaps: widest_gaps(rows, columns),
  }
}

// A period of 30 or 90 days includes today.
pub fn first_day(period: Period, now: Moment) -> time.Date? {
  match period {
    :month => time.date(now - 24h * 29)
    :quarter => time.date(now - 24h * 89)
    :all_time => none
  }
}

fn row_for(person: Teammate, columns: [Teammate], counts: Absences) -> Row {
  Row {
    id: person.id,
    name: person.name,
    total: counts.tally(Figure { person: person.id }),
    in_leave: counts.in_leave.get(person.id) else 0,
    cells: columns.map(other => counts.tally(Figure { person: person.id, colleague: other.id })),
  }
}

// Of two cells with as many misses, the one with fewer chances comes first.
fn widest_gaps(rows: [Row], columns: [Teammate]) -> List<Gap> {
  var gaps = List<Gap>()
  for row in rows {
    for i, tally in row.cells {
      if tally.missed > 0 {
        figure = Figure { person: row.id, colleague: columns[i].id }
        gaps.push(Gap { figure, absent: row.name, present: columns[i].name, tally })
      }
    }
  }

  gaps.sort_by(gap => (-gap.tally.missed, gap.tally.out_of))
  gaps.truncate(3)
  gaps
}
