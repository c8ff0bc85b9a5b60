// How the screens say that someone is away, or has left.
import locale
import time

fn away_text(until: time.Date) -> Text { "Away until {locale.date(until)}" }

// Someone's name, for a sentence or a list.
pub fn with_away(name: Str, away_until: time.Date?) -> Text {
  if away_until is some(until) { "{name} ({away_text(until)})" } else { Text(name) }
}

// The same, for a line under their name.
pub view AwayNote(away_until: time.Date?) {
  if away_until is some(until) { <small class="away">{away_text(until)}</small> }
}

// Someone who has left may share their name with a current colleague.
pub fn with_left(name: Str, has_left: Bool) -> Text {
  if has_left { "{name} (has left)" } else { Text(name) }
}
