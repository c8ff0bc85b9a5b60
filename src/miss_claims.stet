// What a figure counts as missed, as NOTES.md gives it. None of this runs.
import time
import ./absences { Figure }
import ./spells { Leave }
import ./topic { Topic }
import ./turn_claims { stands_as_present, was_absent }

// `leave` is that of the figure's person, and `since` is the period's first day, if it has one.
pub spec fn counts_as_missed(
  topic: Topic,
  position: Int,
  figure: Figure,
  leave: Leave,
  since: time.Date?,
) -> Bool {
  was_absent(topic, figure.person, position)
    and topic.entries[position].event is :recap(recap)
    and recap.concerned.has(figure.person)
    and (every spell in leave.spells {
      recap.day < spell.days.first or spell.days.last < recap.day
    })
    and (if since is some(first_day) { first_day <= recap.day })
    and (if figure.colleague is some(other) { stands_as_present(topic, other, position) })
}

// The same, for a count that leaves out anyone who isn't in `team`.
pub spec fn counts_among(
  team: Map<Text, Leave>,
  topic: Topic,
  position: Int,
  figure: Figure,
  since: time.Date?,
) -> Bool {
  team.get(figure.person) is some(leave)
    and team.has(figure.colleague else figure.person)
    and counts_as_missed(topic, position, figure, leave, since)
}

// How many of a topic's first `end` entries count as missed.
pub spec fn missed_before(
  team: Map<Text, Leave>,
  topic: Topic,
  end: Int,
  figure: Figure,
  since: time.Date?,
) -> Int {
  range_list(0, end).count(position => counts_among(team, topic, position, figure, since))
}
