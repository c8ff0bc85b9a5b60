// The missed conversations behind one of the grid's figures.
import fields
import time
import server/backend { Now, Staff }
import ../share/place { Place }
import ./absences { Figure, Tally }
import ./access { Reading }
import ./grid { Period }
import ./miss_claims { counts_as_missed }
import ./paging { Page }
import ./spells { Leave }
import ./state { State }
import ./team

// One conversation. `position` is its recap's, and `present` has names.
pub data Line {
  topic_id: Text,
  position: Int,
  day: time.Date,
  place: Place,
  title: Text,
  present: List<Text>,
}

pub Line is fields.Fields

// A figure, with its people's names, and one page of its lines.
pub data Misses {
  person: Text,
  colleague: Text?,
  tally: Tally,
  unlisted: Int,  // This many were in private topics that the reader isn't on.
  lines: List<Line>,
  page: Size,
  page_count: Size,
}

// Gives none if the figure names anyone who isn't on the team, since the grid leaves them out. A
// page that's out of range gets the nearest one.
export query list(
  staff: Staff,
  db: State,
  now: Now,
  figure: Figure,
  period: Period,
  page: Int,
) -> Misses? {
  claim if succeeds {
    (result is not none)
      == (db.is_on_team(figure.person) and db.is_on_team(figure.colleague else figure.person))
  }

  claim if succeeds and result is some(shown) {
    every line in shown.lines {
      belongs(db, staff.id, figure, grid.first_day(period, now), line.topic_id, line.position)
    }
  }

  leave = try leave_of_those_in(db, figure)
  since = grid.first_day(period, now)
  tally = absences.count(db.topics.all().values(), leave, since).tally(figure)
  found = readable_misses(db, staff.id, figure, leave, since)
  cut = Page(page, found.size)
  Misses {
    person: db.name_of(figure.person),
    colleague: figure.colleague.map(id => db.name_of(id)),
    tally,
    unlisted: tally.missed - found.size,
    lines: found[cut.start..cut.end].map(miss => Line(db, staff.id, miss)),
    page: cut.number,
    page_count: cut.count,
  }
}

// The reader may read that topic, and the figure counts the recap in that position as missed.
spec fn belongs(
  db: State,
  reader: Text,
  figure: Figure,
  since: time.Date?,
  id: Text,
  position: Int,
) -> Bool {
  access.is_readable(db, reader, id)
    and db.topics.row(id) is some(topic)
    and counts_as_missed(topic, position, figure, db.leave_of(figure.person), since)
}

// Nobody else makes a difference to a figure, so only these one or two have to be counted.
fn leave_of_those_in(db: State, figure: Figure) -> Map<Text, Leave>? {
  claim (result is not none)
    == (db.is_on_team(figure.person) and db.is_on_team(figure.colleague else figure.person))
  claim if result is some(leave) {
    leave.get(figure.person) == db.leave_of(figure.person)
      and leave.has(figure.colleague else figure.person)
  }

  people = [figure.person, figure.colleague else figure.person]
  if not people.all(id => db.is_on_team(id)) { return none }
  Map.of(people, id => (id, db.leave_of(id)))
}

// Where a missed recap is, and what it's sorted by.
data Miss { topic_id: Text, position: Int, day: time.Date, posted_at: Moment }

fn Miss.new(reading: Reading, position: Int) -> Miss {
  recap = reading.topic.recap_at(position) else panic("only a recap can be missed")
  Miss {
    topic_id: reading.id,
    position,
    day: recap.day,
    posted_at: reading.topic.entries[position].at,
  }
}

// Gives the latest day first, and within a day the recap that was posted last.
fn readable_misses(
  db: State,
  reader: Text,
  figure: Figure,
  leave: Map<Text, Leave>,
  since: time.Date?,
) -> List<Miss> {
  proved require leave.get(figure.person) == db.leave_of(figure.person)
    and leave.has(figure.colleague else figure.person)
  claim every miss in result {
    belongs(db, reader, figure, since, miss.topic_id, miss.position)
  }

  claim every id: Text {
    every position: Int {
      if belongs(db, reader, figure, since, id, position) {
        any miss in result { miss.topic_id == id and miss.position == position }
      }
    }
  }

  readings = db.topics.all().keys().filter_map(id => access.find(db, reader, id))
  prove every id: Text {
    if access.is_readable(db, reader, id) {
      any reading in readings { reading.id == id and db.topics.row(id) == reading.topic }
    }
  }

  var found = readings.flat_map(reading => {
    absences.missed_in(reading.topic, figure, leave, since).map(position => Miss(reading, position))
  })

  prove every reading in readings {
    every position in absences.missed_in(reading.topic, figure, leave, since) {
      any miss in found { miss.topic_id == reading.id and miss.position == position }
    }
  }

  found.sort_by(miss => (miss.day, miss.posted_at))
  found.reverse()
  found
}

fn Line.new(db: State, reader: Text, miss: Miss) -> Line {
  reading = access.find(db, reader, miss.topic_id) else panic("only what they may read is listed")
  recap = reading.topic.recap_at(miss.position) else panic("only a recap can be missed")
  present = recap.ticked.filter(person => reading.topic.was_there(person, miss.position))
  Line {
    topic_id: reading.id,
    position: miss.position,
    day: recap.day,
    place: recap.place,
    title: reading.subject(db).title,
    present: team.teammates(db, present).map(person => person.name),
  }
}
