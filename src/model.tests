// A plain model of the team's topics, written from SPEC.md and NOTES.md. It uses none of the app's
// code, and keeps the rules in a different way. model_runs.tests compares the server with it.

// A person is their position in this list, which is in the order that screens show names.
pub const names: List<Text> = ["Ann", "Bo", "Cy", "Di"]
pub const everyone: List<Int> = [0, 1, 2, 3]

// A topic is its position in `Model.topics`. A run has a public one, and then a private one.
pub const both_topics: List<Int> = [0, 1]

// A day is a count of days after 1 March 2027.
pub data ModelSpell { who: Int, first: Int, last: Int }

// A title and a background.
pub type Wording = (Text, Text)

pub type Move =
  | recap(ticked: List<Int>, day: Int)
  | reply
  | add_nothing
  | correct(position: Int)
  | close
  | reopen
  | join
  | step_off
  | add(List<Int>)
  | take_off(Int)
  | hand_over(Int)
  | take_over
  | reword(Wording)
  | go_ahead

pub data ModelRecap {
  position: Int,
  writer: Int,
  day: Int,
  concerned: List<Int>,
  ticked: List<Int>,
  present: List<Int>,
  heard_since: List<Int> = [],
}

pub data ModelTopic {
  owner: Int,
  concerned: List<Int>,
  is_private: Bool,
  is_closed: Bool = false,
  recaps: List<ModelRecap> = [],
  post_count: Int = 1,
  wording: Wording = ("Desks", ""),
  replaced: List<(Int, Wording)> = [],  // Each has the position of its edit.
  due_back: List<Int> = [],             // Someone else took them off after a recap.
  provisionals: List<Int> = [],         // Their positions.
  is_going_ahead: Bool = false,
}

pub data Model {
  topics: List<ModelTopic>,
  leavers: List<Int> = [],
  today: Int = 0,
  spells: List<ModelSpell> = [],
  posted: List<(Int, Int)> = [],  // Each recap's topic and position, with the latest last.
}

pub fn ModelTopic.shows_to(self, who: Int) -> Bool { not @is_private or @concerned.has(who) }

// All that they can read of a topic that isn't shown to them.
pub fn ModelTopic.excerpt(self, who: Int) -> List<ModelRecap> {
  @recaps.filter(it => it.ticked.has(who))
}

pub fn ModelTopic.unanswered(self, who: Int) -> List<Int> {
  @recaps
    .filter(it => @concerned.has(who) and not it.present.has(who) and not it.heard_since.has(who))
    .map(it => it.position)
}

pub fn ModelTopic.awaits(self, who: Int) -> Bool { not @unanswered(who).is_empty() }

pub fn ModelTopic.awaited(self) -> List<Int> { everyone.filter(who => @awaits(who)) }

fn ModelTopic.last_missed(self, who: Int) -> Int? {
  @recaps.last_where(it => not it.present.has(who))?.position
}

// `shown` is the topic as it was when their screen last loaded.
pub fn Model.allows(self, who: Int, number: Int, move: Move, shown: ModelTopic) -> Bool {
  if @leavers.has(who) { return false }
  topic = @topics[number]
  is_owner = topic.owner == who
  may_post = topic.concerned.has(who) and not topic.is_closed
  may_manage = is_owner and not topic.is_closed
  has_read_all = shown.recaps.size == topic.recaps.size
  may_respond = may_post and has_read_all and shown.last_missed(who) == topic.last_missed(who)
  match move {
    :recap(ticked, _) =>
      may_post and not ticked.is_empty() and ticked.all(it => @may_tick(topic, it))
    :reply => may_respond
    :add_nothing => may_respond and topic.awaits(who)
    :correct(position) => topic.recaps.any(it => it.position == position and it.present.has(who))
    :close => may_manage and topic.awaited().is_empty() and shown == topic
    :reopen => is_owner and topic.is_closed and shown == topic
    :join => not (topic.is_closed or topic.is_private or topic.concerned.has(who))
    :step_off => may_post and not is_owner and not topic.awaits(who)
    :add(people) => may_manage
      and people.any(it => not topic.concerned.has(it))
      and not people.any(it => @leavers.has(it))
    :take_off(other) => may_manage
      and other != who
      and topic.concerned.has(other)
      and (topic.recaps.is_empty() or @leavers.has(other))
    :hand_over(other) =>
      may_manage and other != who and topic.concerned.has(other) and not @leavers.has(other)
    :take_over => topic.concerned.has(who) and @leavers.has(topic.owner)
    :reword(_) => may_manage and shown.wording == topic.wording
    :go_ahead => may_manage
      and shown == topic
      and not topic.awaited().is_empty()
      and topic.awaited().all(it => it != who and @is_away(it))
  }
}

fn Model.may_tick(self, topic: ModelTopic, who: Int) -> Bool {
  topic.concerned.has(who) or not (topic.is_private or @leavers.has(who))
}

pub fn Model.apply(edit self, who: Int, number: Int, move: Move) {
  if move is :recap(_, _) { @posted.push((number, @topics[number].post_count)) }
  @topics[number].apply(who, move)
}

pub fn ModelTopic.apply(edit self, who: Int, move: Move) {
  if move == :reword(@wording) { return }
  position = @post_count
  @post_count += 1
  match move {
    :recap(ticked, day) => {
      @recaps.push(ModelRecap {
        position,
        writer: who,
        day,
        concerned: @concerned,
        ticked,
        present: ticked,
      })

      @is_going_ahead = false
    }
    :reply | :add_nothing => {
      for edit recap in @recaps { recap.heard_since.push(who) }
    }
    :correct(corrected) => {
      for edit recap in @recaps {
        if recap.position == corrected { recap.present.retain(other => other != who) }
      }

      if @awaits(who) { @reopen_if_closed() }
    }
    :go_ahead => {
      @provisionals.push(position)
      @is_going_ahead = true
    }
    :close => (@is_closed, @is_going_ahead) = (true, false)
    :reopen => @is_closed = false
    :join => @concerned.push(who)
    :step_off => @concerned.retain(it => it != who)
    :add(people) => @concerned.extend(people)
    :take_off(other) => {
      @concerned.retain(it => it != other)
      if not @recaps.is_empty() { @due_back.push(other) }
    }
    :hand_over(other) => @owner = other
    :take_over => {
      @owner = who
      @reopen_if_closed()
    }
    :reword(wording) => {
      @replaced.push((position, @wording))
      @wording = wording
    }
  }
}

pub fn Model.enable(edit self, who: Int) {
  @leavers.retain(it => it != who)
  for edit topic in @topics {
    if not topic.due_back.has(who) { continue }
    topic.due_back.retain(it => it != who)
    topic.concerned.push(who)
    topic.post_count += 1
    if topic.awaits(who) { topic.reopen_if_closed() }
  }
}

// The reopening is a post of its own.
fn ModelTopic.reopen_if_closed(edit self) {
  if @is_closed { @post_count += 1 }
  @is_closed = false
}

// ## Leave

pub fn Model.is_on_leave(self, who: Int, day: Int) -> Bool {
  @spells.any(it => it.who == who and it.first <= day <= it.last)
}

pub fn Model.is_away(self, who: Int) -> Bool { @is_on_leave(who, @today) and not @leavers.has(who) }

pub fn Model.away_until(self, who: Int) -> Int? {
  if not @is_away(who) { return none }
  var day = @today
  while @is_on_leave(who, day + 1) { day += 1 }
  day
}

// Removes one of their spells, adds one, or both. Returns false, and does neither, if it's refused.
pub fn Model.replace_spell(edit self, removed: ModelSpell?, added: ModelSpell?) -> Bool {
  var next = Model { ..self, spells: @spells.filter(it => it != removed) }
  if added is some(spell) {
    if spell.last < spell.first { return false }
    for day in spell.first..=spell.last {
      if next.is_on_leave(spell.who, day) { return false }
    }

    next.spells.push(spell)
  }

  @spells = next.spells
  true
}

// ## The mail

// The headlines of what someone is sent when another person's move takes a topic from `was` to
// `now`.
pub fn mail_for(who: Int, was: ModelTopic, now: ModelTopic) -> List<Text> {
  (was_on, is_on) = (was.concerned.has(who), now.concerned.has(who))
  has_new_turn = now.unanswered(who).size > was.unanswered(who).size
  is_ticked = now.recaps[was.recaps.size..].any(it => it.ticked.has(who))
  is_ready = now.awaited().is_empty() and not was.awaited().is_empty()
  mails: List<(Text, Bool)> = [
    ("Decided", is_on and now.is_closed and not was.is_closed),
    ("Going ahead for now", is_on and now.provisionals != was.provisionals),
    ("Now yours", now.owner == who and was.owner != who),
    ("Open again", is_on and was.is_closed and not now.is_closed),
    ("Ready to close", now.owner == who and is_ready),
    ("This concerns you", is_on and not was_on and not has_new_turn),
    ("Ticked as present", is_ticked),
    ("You've been taken off", was_on and not is_on),
    ("Your turn", has_new_turn),
  ]

  mails.filter(((_, is_due)) => is_due).map(((headline, _)) => headline)
}

// A mail that wasn't sent because they were away.
pub data Unsent { who: Int, topic: Int, headline: Text }

// The topics that their catch-up lists as waiting, and then the others. Each has whether it tells
// of a tick.
pub fn Model.catch_up(self, who: Int, unsent: [Unsent]) -> (List<(Int, Bool)>, List<(Int, Bool)>) {
  var waiting = List<(Int, Bool)>(), others = List<(Int, Bool)>()
  for number, topic in @topics {
    headlines = unsent.filter(it => it.who == who and it.topic == number).map(it => it.headline)
    is_ticked = headlines.has("Ticked as present")
    is_told = topic.shows_to(who) or is_ticked or headlines.has("You've been taken off")
    if topic.awaits(who) {
      waiting.push((number, is_ticked))
    } else if is_told and not headlines.is_empty() {
      others.push((number, is_ticked))
    }
  }

  (waiting, others)
}

// ## The grid

// The conversations in a period of this many days, which includes today, as if those who have left
// had never been on the team, and as if none concerned someone who missed it during their leave.
pub fn Model.conversations(self, days: Int) -> List<ModelRecap> {
  var recaps = @recaps_in(days)
  for edit recap in recaps {
    recap.concerned =
      recap.concerned.filter(who => recap.present.has(who) or not @is_on_leave(who, recap.day))
    recap.concerned.retain(who => not @leavers.has(who))
    recap.ticked.retain(who => not @leavers.has(who))
    recap.present.retain(who => not @leavers.has(who))
  }

  recaps
}

fn Model.recaps_in(self, days: Int) -> List<ModelRecap> {
  @topics.flat_map(topic => topic.recaps.filter(it => @today - it.day < days))
}

pub fn Model.missed_in_leave(self, who: Int, days: Int) -> Int {
  if @leavers.has(who) { return 0 }
  @recaps_in(days)
    .count(it => it.concerned.has(who) and not it.present.has(who) and @is_on_leave(who, it.day))
}

// Returns how many of these they missed, and how many concerned them.
fn misses(recaps: [ModelRecap], who: Int) -> (Int, Int) {
  theirs = recaps.filter(it => it.concerned.has(who))
  (theirs.count(it => not it.present.has(who)), theirs.size)
}

// The same, among the conversations that someone else was at.
pub fn misses_with(recaps: [ModelRecap], who: Int, other: Int) -> (Int, Int) {
  misses(recaps.filter(it => other != who and it.present.has(other)), who)
}

// The recaps behind someone's total, or their cell under `other`, in the order of its list. Each
// comes with its topic's number, and has all who were there, even if they've left.
pub fn Model.behind(self, who: Int, other: Int?, days: Int) -> List<(Int, ModelRecap)> {
  var found = List<(Int, ModelRecap)>()
  for (number, position) in @posted {
    recap = @topics[number].recaps.first_where(it => it.position == position)
      else panic("a recap is never removed")

    // It belongs there if the figure would count it, were it the only one.
    alone = Model { ..self, topics: [ModelTopic { ..@topics[number], recaps: [recap] }] }
    if figure_of(alone.conversations(days), who, other).0 == 1 {
      found.insert(found.count(it => it.1.day > recap.day), (number, recap))
    }
  }

  found
}

pub fn figure_of(recaps: [ModelRecap], who: Int, other: Int?) -> (Int, Int) {
  if other is some(colleague) { misses_with(recaps, who, colleague) } else { misses(recaps, who) }
}
