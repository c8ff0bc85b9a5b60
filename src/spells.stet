// One person's spells of leave, and which days they cover.
import calls
import time
import server/store

// Both days are included.
pub data Days { first: time.Date, last: time.Date }

fn Days.covers(self, day: time.Date) -> Bool { @first <= day <= @last }

fn Days.overlaps(self, other: Days) -> Bool { @first <= other.last and other.first <= @last }

pub data Spell { key id: Text, days: Days }

pub type Leave { pub readonly spells: List<Spell> = [] }
  // No spell ends before it starts, and each ends before the next one does start.
  claim every spell in @spells { spell.days.first <= spell.days.last }
  claim every i in 1..@spells.size { @spells[i - 1].days.last < @spells[i].days.first }

pub Leave is store.Row

// The type only compares neighbors, since its claims are tested whenever a row is read back.
proof fn all_are_in_order(leave: Leave, count: Size) {
  require count <= leave.spells.size
  claim every i in 0..count {
    every j in i + 1..count { leave.spells[i].days.last < leave.spells[j].days.first }
  }

  if count > 0 { all_are_in_order(leave, count - 1) }
}

pub fn Leave.new() -> Leave { Leave {} }

pub fn Leave.covers(self, day: time.Date) -> Bool { @spells.any(spell => spell.days.covers(day)) }

pub fn Leave.add(edit self, spell: Spell) {
  spec days = spell.days
  claim succeeds
    == (days.first <= days.last and every other in old @spells {
      other.days.last < days.first or days.last < other.days.first
    })

  claim if succeeds {
    every day: time.Date {
      @covers(day) == (old @covers(day) or days.first <= day <= days.last)
    }
  }

  if spell.days.last < spell.days.first {
    fail calls.invalid("Leave can't end before it starts.", field: "last")
  }

  if @spells.any(other => other.days.overlaps(spell.days)) {
    fail calls.invalid("That overlaps other leave of yours.")
  }

  position = @spells.find_where(other => other.days.first > spell.days.last) else @spells.size
  @spells.insert(position, spell)
}

pub fn Leave.days_of(self, id: Str) -> Days? { @spells.first_where(spell => spell.id == id)?.days }

pub fn Leave.remove(edit self, id: Str) { @spells.retain(spell => spell.id != id) }

// The last day of the unbroken run of leave that `day` is in, or else of the next one.
pub fn Leave.end_of_run(self, day: time.Date) -> time.Date? {
  claim (result is none) == every spell in @spells { spell.days.last < day }
  claim if result is some(end) {
    day <= end and @covers(end) and every next: time.Date {
      if time.days_between(end, next) == 1 { not @covers(next) }
    }
  }

  claim if result is some(end) and @covers(day) {
    every between: time.Date {
      if day <= between <= end { @covers(between) }
    }
  }

  proof all_are_in_order(self, @spells.size)
  start = try @spells.find_where(spell => spell.days.last >= day)
  var end = @spells[start].days.last
  for spell in @spells[start + 1..] {
    if time.days_between(end, spell.days.first) > 1 { break }
    end = spell.days.last
  }

  end
}
