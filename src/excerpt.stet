// What's left of a private topic for someone who is no longer on it: the recaps that ticked them.
import time
import ../share/place { Place }
import ./access { Tick }
import ./state { State }
import ./team { Teammate }

// `ticked` is as it was posted, since other people's corrections are part of the topic.
pub data TickedRecap {
  key position: Int,
  writer: Text,
  day: time.Date,
  place: Place,
  words: Text,
  ticked: List<Teammate>,
  is_corrected: Bool,
}

pub fn TickedRecap.new(db: State, tick: Tick) -> TickedRecap {
  TickedRecap {
    position: tick.position,
    writer: db.name_of(tick.writer),
    day: tick.recap.day,
    place: tick.recap.place,
    words: tick.words(db),
    ticked: team.teammates(db, tick.recap.ticked),
    is_corrected: tick.is_corrected,
  }
}
