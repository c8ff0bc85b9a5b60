// How the screens say that someone is away.
import locale
import time

fn away_text(until: time.Date) -> Text { "Away until {locale.date(until)}" }

// Someone's name, for a sentence or a list.
pub fn with_away(name: Str, away_until: time.Date?) -> Text {
  if away_until is some(until) { "{name} ({away_text(until)})" } else { Text(name) }
}

// The same, for a line under their name.
pub view AwayNote(away_until: time.Date?) {
  if away_until is some(until) { <small class="away">{away_text(until)}</small> }
}
