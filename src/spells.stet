// One person's spells of leave, and which days they cover.
import calls
import time
import server/store

// Both days are included.
pub data Days { first: time.Date, last: time.Date }

fn Days.covers(self, day: time.Date) -> Bool { @first <= day <= @last }

fn Days.overlaps(self, other: Days) -> Bool { @first <= other.last and other.first <= @last }

pub data Spell { key id: Text, days: Days }

pub type Leave { pub readonly spells: List<Spell> = [] }
  // No spell ends before it starts, and each ends before the next one does start.
  claim every spell in @spells { spell.days.first <= spell.days.last }
  claim every i in 1..@spells.size { @spells[i - 1].days.last < @spells[i].days.first }

pub Leave is store.Row

pub fn Leave.new() -> Leave { Leave {} }

pub fn Leave.covers(self, day: time.Date) -> Bool { @spells.any(spell => spell.days.covers(day)) }

pub fn Leave.add(edit self, spell: Spell) {
  spec days = spell.days
  claim succeeds
    == (days.first <= days.last and every other in old @spells {
      other.days.last < days.first or days.last < other.days.first
    })

  claim if succeeds {
    every day: time.Date {
      @covers(day) == (old @covers(day) or days.first <= day <= days.last)
    }
  }

  if spell.days.last < spell.days.first {
    fail calls.invalid("Leave can't end before it starts.", field: "last")
  }

  if @spells.any(other => other.days.overlaps(spell.days)) {
    fail calls.invalid("That overlaps other leave of yours.")
  }

  position = @spells.find_where(other => other.days.first > spell.days.last) else @spells.size
  @spells.insert(position, spell)
}

pub fn Leave.days_of(self, id: Str) -> Days? { @spells.first_where(spell => spell.id == id)?.days }

pub fn Leave.remove(edit self, id: Str) { @spells.retain(spell => spell.id != id) }
