// A topic as it's saved, and whose turn it is there. The words that people wrote are kept apart
// from this, in private tables. People are named by their accounts' ids.
//
// Nothing saves whose turn it is. That's worked out from the topic's entries, which are only ever
// added to, so "after" means later in that list, whatever the clock says.
import time
import ../share/place { Place }

// `concerned` is who the topic concerned when the recap was posted.
pub data Recap { day: time.Date, place: Place, ticked: List<Text>, concerned: List<Text> }

pub type Event =
  | started
  | reworded
  | recap(Recap)
  | reply
  | nothing_to_add
  | correction(Int)  // Its author wasn't at the recap in this position, though they were ticked.
  | added(List<Text>)
  | removed(Text)
  | handed_to(Text)
  | reminded
  | closed
  | reopened
  | returned(Text)  // Its author enabled this person's account, which gave them back their seat.
  | provisional     // A decision for now, which leaves the topic open.

pub data Entry { author: Text, at: Moment, event: Event }

pub data Topic {
  owner: Text,
  concerned: List<Text>,
  is_private: Bool,
  is_closed: Bool = false,
  entries: List<Entry> = [],
}

pub fn Topic.record(edit self, take entry: Entry) {
  match entry.event {
    :added(people) => @concerned.extend(people)
    :returned(person) => @concerned.push(person)
    :removed(person) => @concerned.retain(other => other != person)
    :handed_to(person) => @owner = person
    :closed => @is_closed = true
    :reopened => @is_closed = false
    else => {}
  }

  @entries.push(entry)
}

pub fn Topic.concerns(self, person: Text) -> Bool { @concerned.has(person) }

// Whether someone else took them off after a recap, and they haven't been on it since. That's only
// allowed once they've left the team, so it's undone if they come back.
pub fn Topic.keeps_a_seat_for(self, person: Text) -> Bool {
  if @concerns(person) { return false }
  latest = @entries.find_last_where(entry => entry.event is :removed(other) and other == person)
    else return false
  @entries[latest].author != person and @entries[..latest].any(entry => entry.event is :recap(_))
}

pub fn Topic.positions(self) -> List<Int> { List.filled_by(@entries.size, position => position) }

pub fn Topic.has_recap(self) -> Bool { @entries.any(entry => entry.event is :recap(_)) }

pub fn Topic.latest_recap(self) -> Size? {
  @entries.find_last_where(entry => entry.event is :recap(_))
}

// The position of the latest provisional decision, unless there's been a recap or a closing since.
pub fn Topic.going_ahead(self) -> Size? {
  latest = try @entries.find_last_where(entry => entry.event is :provisional | :recap(_) | :closed)
  if @entries[latest].event is :provisional { latest } else { none }
}

pub fn Topic.recap_at(self, position: Int) -> read Recap? {
  :recap(recap) = (try @entries.get(position)).event else return none
  recap
}

// Whether the recap in that position ticks them, even if they've since corrected it.
pub fn Topic.ticks(self, person: Text, position: Int) -> Bool {
  @recap_at(position) is some(recap) and recap.ticked.has(person)
}

pub fn Topic.recaps_ticking(self, person: Text) -> List<Int> {
  @positions().filter(position => @ticks(person, position))
}

// Whether they were ticked in that recap, and haven't said otherwise.
pub fn Topic.was_there(self, person: Text, position: Int) -> Bool {
  recap = @recap_at(position) else return false
  recap.ticked.has(person)
    and not @entries.any(
      entry => entry.event is :correction(of) and of == position and entry.author == person
    )
}

pub fn Topic.missed(self, person: Text, position: Int) -> Bool {
  @recap_at(position) is not none and not @was_there(person, position)
}

// The position of the latest recap that they missed.
pub fn Topic.latest_missed(self, person: Text) -> Size? {
  claim if result is some(latest) { latest < @entries.size and @missed(person, latest) }
  claim every later in ((result else -1) + 1)..@entries.size { not @missed(person, later) }

  for position in reverse 0..@entries.size {
    if @missed(person, position) { return position }
  }

  none
}

fn Entry.is_response_by(self, person: Text) -> Bool {
  @author == person and @event is :reply | :nothing_to_add
}

// Whether it's their turn.
pub fn Topic.awaits(self, person: Text) -> Bool { @concerns(person) and @has_unanswered(person) }

// Whether they've missed a recap since they last responded, even if the topic doesn't concern them.
pub fn Topic.has_unanswered(self, person: Text) -> Bool {
  latest = @latest_missed(person) else return false
  not @entries[latest + 1..].any(entry => entry.is_response_by(person))
}

// The positions of the recaps that they've missed since they last responded.
pub fn Topic.unanswered_by(self, person: Text) -> List<Int> {
  var positions = List<Int>()
  if not @concerns(person) { return positions }
  for position, entry in @entries {
    if entry.is_response_by(person) { positions.clear() }
    if @missed(person, position) { positions.push(position) }
  }

  positions
}

pub fn Topic.awaited(self) -> List<Text> { @concerned.filter(person => @awaits(person)) }

pub fn Topic.has_heard_everyone(self) -> Bool { @concerned.all(person => not @awaits(person)) }
