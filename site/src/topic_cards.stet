// A list of topics, each of which says whom it's waiting for.
import icons { Icon }
import locale
import widgets/relative_time { RelativeTime }
import ../../src/board { Card }
import ../../src/thread { Seat }
import ./seats { Chair, awaited_names }

const max_chairs = 6

pub view TopicCards(cards: [Card]) {
  <ul class="cards">
    for card in cards {
      <li>
        <div class="about">
          <h3>
            <a href="/topics/{card.id}">{card.title}</a>
            if card.is_private {
              <span class="badge"><Icon name={icons.lock}/>"Private"</span>
            }
            if card.is_going_ahead { <span class="badge for-now">"Going ahead for now"</span> }
          </h3>
          <small class="muted">
            "{card.owner} · {card.recaps.with_noun("recap", "recaps")} · "
            "{card.replies.with_noun("reply", "replies")} · "
            <RelativeTime at={card.changed_at} is_past={true}/>
          </small>
        </div>
        <span class="stage {card.stage.name}">{stage_text(card)}</span>
        <Chairs seats={card.seats}/>
      </li>
    }
  </ul>
}

fn stage_text(card: Card) -> Text {
  awaited = awaited_names(card.seats, card.reader)
  away = awaited_names(card.seats.filter(seat => seat.away_until is not none), card.reader)
  match card.stage {
    :discussing => "No recap yet"
    :waiting if awaited.size > 2 and away.is_empty() => "Waiting for {awaited.size} people"
    :waiting if awaited.size > 2 and away.size < awaited.size =>
      "Waiting for {awaited.size} people, including {locale.list(away)}"
    :waiting => "Waiting for {locale.list(awaited)}"
    :all_heard => "Everyone heard"
    :closed => "Decided"
  }
}

// Those who are awaited come first, so that they're the last to be left out.
view Chairs(seats: [Seat]) {
  live sorted = seats.sorted_by(seat => seat.turn is not :awaited)

  <div class="chairs">
    for seat in @sorted[..min(max_chairs, @sorted.size)] key seat.person.id { <Chair seat={seat}/> }
    if seats.size > max_chairs { <small class="muted">"+{seats.size - max_chairs}"</small> }
  </div>
}
