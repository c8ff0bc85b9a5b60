// Counting who was missing from whose conversations. This only sees who was where, and no words.
import time
import ./miss_claims { counts_among, missed_before }
import ./spells { Leave }
import ./topic { Topic }
import ./turn_claims { stands_as_present }

// Someone missed this many of the conversations that concerned them.
pub data Tally { missed: Int = 0, out_of: Int = 0 }

fn Tally.count(edit self, was_missed: Bool) {
  @out_of += 1
  if was_missed { @missed += 1 }
}

// One of the grid's figures, which is a person's total, or else their cell under a colleague.
pub data Figure { person: Text, colleague: Text? = none }

pub data Absences {
  conversations: Int = 0,
  with_someone_missing: Int = 0,
  corrected_ticks: Int = 0,
  by_person: Map<Text, Tally> = Map(),

  // How many each person missed on a day of their leave. No other count includes those.
  in_leave: Map<Text, Int> = Map(),

  // By the person concerned, and then someone else who was there.
  by_pair: Map<(Text, Text), Tally> = Map(),
}

// Counts the conversations that were held on the day `since` or later, or else all of them. Anyone
// who isn't in `team`, which has each person's leave, is left out.
pub fn count(topics: [Topic], team: Map<Text, Leave>, since: time.Date?) -> Absences {
  // Each figure counts every recap that its list could have.
  claim every figure: Figure {
    result.tally(figure).missed
      >= topics.sum(topic => missed_before(team, topic, topic.entries.size, figure, since))
  }

  var absences = Absences {}
  for topic in topics {
    spec start = absences
    for position in 0..topic.entries.size {
      invariant every figure: Figure {
        absences.tally(figure).missed
          >= start.tally(figure).missed + missed_before(team, topic, position, figure, since)
      }

      people = attendance(topic, position, team, since) else continue
      absences.corrected_ticks += people.corrected_ticks
      for person in people.excused { absences.excuse(person) }
      absences.add(people.expected, people.present)
    }
  }

  absences
}

// The positions of the recaps that `count` counts as missed in this figure.
pub fn missed_in(
  topic: Topic,
  figure: Figure,
  team: Map<Text, Leave>,
  since: time.Date?,
) -> List<Int> {
  claim every position: Int {
    result.has(position) == counts_among(team, topic, position, figure, since)
  }

  topic.positions().filter(position => {
    people = attendance(topic, position, team, since) else return false
    people.expected.has(figure.person)
      and not people.present.has(figure.person)
      and (figure.colleague is none
        or figure.colleague is some(other) and people.present.has(other))
  })
}

// Of those whom a conversation concerned, anyone who missed it in their leave is `excused`, and the
// rest were `expected`.
data Attendance {
  present: List<Text>,
  expected: List<Text>,
  excused: List<Text>,
  corrected_ticks: Int,
}

// Returns none unless there's a recap in that position, and it's in the period.
fn attendance(
  topic: Topic,
  position: Int,
  team: Map<Text, Leave>,
  since: time.Date?,
) -> Attendance? {
  claim (result is not none)
    == (topic.recap_at(position) is some(recap)
      and if since is some(first_day) { first_day <= recap.day })
  claim if result is some(people) and topic.recap_at(position) is some(recap) {
    every person: Text {
      people.present.has(person)
          == (team.has(person) and stands_as_present(topic, person, position))
        and people.expected.has(person)
          == (recap.concerned.has(person)
            and team.get(person) is some(leave)
            and (people.present.has(person) or not leave.covers(recap.day)))
    }
  }

  recap = try topic.recap_at(position)
  if since is some(first_day) and recap.day < first_day { return none }
  ticked = recap.ticked.filter(person => team.has(person))
  present = ticked.filter(person => topic.was_there(person, position))
  var expected = List<Text>(), excused = List<Text>()
  for person in recap.concerned {
    leave = team.get(person) else continue
    if not present.has(person) and leave.covers(recap.day) {
      excused.push(person)
    } else {
      expected.push(person)
    }
  }

  Attendance { present, expected, excused, corrected_ticks: ticked.size - present.size }
}

pub fn Absences.tally(self, figure: Figure) -> Tally {
  other = figure.colleague else return @by_person.get(figure.person) else Tally {}
  @by_pair.get((figure.person, other)) else Tally {}
}

// They keep their row, even if this is all that concerned them.
fn Absences.excuse(edit self, person: Text) {
  claim every figure: Figure { @tally(figure) == old @tally(figure) }

  @in_leave.get_or_insert(person, 0) += 1
  if not @by_person.has(person) { @by_person[person] = Tally {} }
}

fn Absences.add(edit self, concerned: [Text], present: [Text]) {
  claim every figure: Figure {
    @tally(figure).missed
      >= old @tally(figure).missed + miss_count(figure, concerned, present, present)
  }

  @conversations += 1
  if concerned.any(person => not present.has(person)) { @with_someone_missing += 1 }
  for done, person in concerned {
    invariant every figure: Figure {
      @tally(figure).missed
        >= old @tally(figure).missed + miss_count(figure, concerned[..done], present, present)
    }

    spec start = self
    was_missed = not present.has(person)
    @by_person.get_or_insert(person, Tally {}).count(was_missed)
    for met, other in present {
      invariant every figure: Figure {
        @tally(figure).missed
          >= start.tally(figure).missed + miss_count(figure, [person], present, present[..met])
      }

      if other != person {
        @by_pair.get_or_insert((person, other), Tally {}).count(was_missed)
      }
    }
  }
}

// What one conversation adds to a figure's misses, once the cells under `columns` have been
// counted.
spec fn miss_count(figure: Figure, concerned: [Text], present: [Text], columns: [Text]) -> Int {
  if concerned.has(figure.person)
      and not present.has(figure.person)
      and (if figure.colleague is some(other) { columns.has(other) }) {
    1
  } else {
    0
  }
}
