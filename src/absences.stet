// Counting who was missing from whose conversations. This only sees who was where, and no words.
import time
import ./spells { Leave }
import ./topic { Topic }

// Someone missed this many of the conversations that concerned them.
pub data Tally { missed: Int = 0, out_of: Int = 0 }

fn Tally.count(edit self, was_missed: Bool) {
  @out_of += 1
  if was_missed { @missed += 1 }
}

pub data Absences {
  conversations: Int = 0,
  with_someone_missing: Int = 0,
  corrected_ticks: Int = 0,
  by_person: Map<Text, Tally> = Map(),

  // How many each person missed on a day of their leave. No other count includes those.
  in_leave: Map<Text, Int> = Map(),

  // By the person concerned, and then someone else who was there.
  by_pair: Map<(Text, Text), Tally> = Map(),
}

// Counts the conversations that were held on the day `since` or later, or else all of them. Anyone
// who isn't in `team`, which has each person's leave, is left out.
pub fn count(topics: [Topic], team: Map<Text, Leave>, since: time.Date?) -> Absences {
  var absences = Absences {}
  for topic in topics {
    for position in 0..topic.entries.size {
      recap = topic.recap_at(position) else continue
      if since is some(first_day) and recap.day < first_day { continue }
      ticked = recap.ticked.filter(person => team.has(person))
      present = ticked.filter(person => topic.was_there(person, position))
      absences.corrected_ticks += ticked.size - present.size
      var expected = List<Text>()
      for person in recap.concerned {
        leave = team.get(person) else continue
        if not present.has(person) and leave.covers(recap.day) {
          absences.excuse(person)
        } else {
          expected.push(person)
        }
      }

      absences.add(expected, present)
    }
  }

  absences
}

// They keep their row, even if this is all that concerned them.
fn Absences.excuse(edit self, person: Text) {
  @in_leave.get_or_insert(person, 0) += 1
  if not @by_person.has(person) { @by_person[person] = Tally {} }
}

fn Absences.add(edit self, concerned: [Text], present: [Text]) {
  @conversations += 1
  if concerned.any(person => not present.has(person)) { @with_someone_missing += 1 }
  for person in concerned {
    was_missed = not present.has(person)
    @by_person.get_or_insert(person, Tally {}).count(was_missed)
    for other in present {
      if other != person {
        @by_pair.get_or_insert((person, other), Tally {}).count(was_missed)
      }
    }
  }
}
