// What `State.rules` asks of a change that `user` makes to a topic. `before` and `after` are all
// that's saved, and `was` and `now` are one topic in each.
import ./people_rules { comes_back }
import ./state { State, all_edits, all_news }

// ## What only its owner decides

pub fn rewords_as_owner(before: State, after: State, user: Text) -> Bool {
  after.subjects.all_changes(before.subjects, (id, _, _) => after.topics.get(id)?.owner == user)
}

pub fn closes_as_owner(before: State, after: State, user: Str) -> Bool {
  all_edits(before, after, (was, now) => was.is_closed or not now.is_closed or was.owner == user)
}

// A provisional decision has to be a change's only entry, so `was` is the topic that it was posted
// on.
pub fn goes_ahead_fairly(before: State, after: State, user: Str, at: Moment) -> Bool {
  all_news(before, after, (was, _, news) => {
    if not news.any(entry => entry.event is :provisional) { return true }
    topic = was else return false
    news.size == 1
      and topic.owner == user
      and topic.concerned.all(person => not topic.awaits(person) or before.is_away(person, at))
  })
}

// ## Who is on it, and who owns it

// Taking someone off a topic would be a way to answer for them.
pub fn silences_nobody(before: State, after: State, user: Str) -> Bool {
  all_edits(before, after, (was, now) => {
    was.concerned.all(person => {
      is_removable = not was.has_recap() or not before.is_on_team(person)
      now.concerns(person) or person == user or (was.owner == user and is_removable)
    })
  })
}

// This looks at the topic afterward, so it also covers a turn that begins in the same change.
pub fn skips_no_turn(before: State, after: State, user: Text) -> Bool {
  all_edits(before, after, (was, now) => {
    has_stepped_off = was.concerns(user) and not now.concerns(user)
    not (has_stepped_off and now.has_unanswered(user))
  })
}

pub fn changes_hands_fairly(before: State, after: State, user: Str) -> Bool {
  all_edits(before, after, (was, now) => {
    takes_over = now.owner == user and was.concerns(now.owner) and not before.is_on_team(was.owner)
    now.owner == was.owner or was.owner == user or takes_over
  })
}

pub fn stays_private(before: State, after: State, user: Str) -> Bool {
  all_edits(before, after, (was, now) => {
    adds_nobody_new = now.concerned.all(person => {
      was.concerns(person) or (was.keeps_a_seat_for(person) and comes_back(before, after, person))
    })

    not was.is_private or (now.is_private and (adds_nobody_new or was.owner == user))
  })
}

// A tick lets someone read a private topic, so it would be another way to let an outsider in.
pub fn ticks_no_outsider(before: State, after: State) -> Bool {
  all_news(before, after, (_, now, news) => {
    not now.is_private or news.all(entry => {
      :recap(recap) = entry.event else return true
      recap.ticked.all(person => now.concerns(person))
    })
  })
}
