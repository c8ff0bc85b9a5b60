// The people that a topic concerns, and where each of them stands.
import avatar { Avatar }
import ../../src/thread { Seat, Thread, Turn }
import ./seating_controls { SeatingButtons, SeatMenu }
import ./status_notes { AwayNote, with_away, with_left }

table describe(turn: Turn) -> Str {
  :no_recap_yet   => "Hasn't missed anything"
  :was_there      => "Was there"
  :awaited        => "Yet to respond"
  :replied        => "Replied"
  :nothing_to_add => "Nothing to add"
}

// What to call each of those who are awaited. The reader is "you", and comes first.
pub fn awaited_names(seats: [Seat], reader: Str) -> List<Text> {
  awaited = seats.filter(seat => seat.turn is :awaited).sorted_by(seat => seat.person.id != reader)
  awaited.map(
    seat => with_away(
      if seat.person.id == reader { "you" } else { seat.person.name },
      seat.away_until,
    )
  )
}

fn listed_name(seat: Seat, reader: Str) -> Text {
  you = if seat.person.id == reader { " (you)" } else { "" }
  with_left("{seat.person.name}{you}", seat.person.has_left)
}

pub view Seats(topic: Thread) {
  <h2>"Who it concerns"</h2>
  if topic.seats.any(seat => seat.turn is not :no_recap_yet) { <Progress seats={topic.seats}/> }
  <ul class="seats">
    for seat in topic.seats key seat.person.id {
      <li>
        <Chair seat={seat}/>
        <div>
          <strong>{listed_name(seat, topic.reader)}</strong>
          <small class.waiting={seat.turn is :awaited}>{describe(seat.turn)}</small>
          <AwayNote away_until={seat.away_until}/>
        </div>
        <SeatMenu topic={topic} person={seat.person}/>
      </li>
    }
  </ul>
  <SeatingButtons topic={topic}/>
}

view Progress(seats: [Seat]) {
  live heard = seats.count(seat => seat.turn is not :awaited)

  <label class="heard">
    "{@heard} of {seats.size} heard"
    <progress max={seats.size} value={@heard}></progress>
  </label>
}

// Someone's avatar, which is drawn as an empty chair while they're awaited.
pub view Chair(seat: Seat) {
  <span
    class="chair"
    class.awaited={seat.turn is :awaited}
    data-tip="{with_away(seat.person.name, seat.away_until)}: {describe(seat.turn)}"
  >
    <Avatar name={seat.person.name}/>
  </span>
}
