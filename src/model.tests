// A plain model of the team's topics, written from SPEC.md and NOTES.md. It uses none of the app's
// code, and keeps the rules in a different way. model_runs.tests compares the server with it.

// A person is their position in this list, which is in the order that screens show names.
pub const names: List<Text> = ["Ann", "Bo", "Cy", "Di"]
pub const everyone: List<Int> = [0, 1, 2, 3]

// A title and a background.
pub type Wording = (Text, Text)

pub type Move =
  | recap(ticked: List<Int>, days_ago: Int)
  | reply
  | add_nothing
  | correct(position: Int)
  | close
  | reopen
  | join
  | step_off
  | add(List<Int>)
  | take_off(Int)
  | hand_over(Int)
  | take_over
  | reword(Wording)

pub data ModelRecap {
  position: Int,
  writer: Int,
  days_ago: Int,
  concerned: List<Int>,
  ticked: List<Int>,
  present: List<Int>,
  heard_since: List<Int> = [],
}

pub data ModelTopic {
  owner: Int,
  concerned: List<Int>,
  is_private: Bool,
  is_closed: Bool = false,
  recaps: List<ModelRecap> = [],
  post_count: Int = 1,
  wording: Wording = ("Desks", ""),
  replaced: List<(Int, Wording)> = [],  // Each has the position of its edit.
  due_back: List<Int> = [],             // Someone else took them off after a recap.
}

pub data Model { topics: List<ModelTopic>, leavers: List<Int> = [] }

pub fn ModelTopic.shows_to(self, who: Int) -> Bool { not @is_private or @concerned.has(who) }

// All that they can read of a topic that isn't shown to them.
pub fn ModelTopic.excerpt(self, who: Int) -> List<ModelRecap> {
  @recaps.filter(it => it.ticked.has(who))
}

pub fn ModelTopic.unanswered(self, who: Int) -> List<Int> {
  @recaps
    .filter(it => @concerned.has(who) and not it.present.has(who) and not it.heard_since.has(who))
    .map(it => it.position)
}

pub fn ModelTopic.awaits(self, who: Int) -> Bool { not @unanswered(who).is_empty() }

pub fn ModelTopic.awaited(self) -> List<Int> { everyone.filter(who => @awaits(who)) }

fn ModelTopic.last_missed(self, who: Int) -> Int? {
  @recaps.last_where(it => not it.present.has(who))?.position
}

// `shown` is the topic as it was when their screen last loaded.
pub fn Model.allows(self, who: Int, number: Int, move: Move, shown: ModelTopic) -> Bool {
  if @leavers.has(who) { return false }
  topic = @topics[number]
  is_owner = topic.owner == who
  may_post = topic.concerned.has(who) and not topic.is_closed
  may_manage = is_owner and not topic.is_closed
  has_read_all = shown.recaps.size == topic.recaps.size
  may_respond = may_post and has_read_all and shown.last_missed(who) == topic.last_missed(who)
  match move {
    :recap(ticked, _) =>
      may_post and not ticked.is_empty() and ticked.all(it => @may_tick(topic, it))
    :reply => may_respond
    :add_nothing => may_respond and topic.awaits(who)
    :correct(position) => topic.recaps.any(it => it.position == position and it.present.has(who))
    :close => may_manage and topic.awaited().is_empty() and shown == topic
    :reopen => is_owner and topic.is_closed and shown == topic
    :join => not (topic.is_closed or topic.is_private or topic.concerned.has(who))
    :step_off => may_post and not is_owner and not topic.awaits(who)
    :add(people) => may_manage
      and people.any(it => not topic.concerned.has(it))
      and not people.any(it => @leavers.has(it))
    :take_off(other) => may_manage
      and other != who
      and topic.concerned.has(other)
      and (topic.recaps.is_empty() or @leavers.has(other))
    :hand_over(other) =>
      may_manage and other != who and topic.concerned.has(other) and not @leavers.has(other)
    :take_over => topic.concerned.has(who) and @leavers.has(topic.owner)
    :reword(_) => may_manage and shown.wording == topic.wording
  }
}

fn Model.may_tick(self, topic: ModelTopic, who: Int) -> Bool {
  topic.concerned.has(who) or not (topic.is_private or @leavers.has(who))
}

pub fn ModelTopic.apply(edit self, who: Int, move: Move) {
  if move == :reword(@wording) { return }
  position = @post_count
  @post_count += 1
  match move {
    :recap(ticked, days_ago) => @recaps.push(ModelRecap {
      position,
      writer: who,
      days_ago,
      concerned: @concerned,
      ticked,
      present: ticked,
    })
    :reply | :add_nothing => {
      for edit recap in @recaps { recap.heard_since.push(who) }
    }
    :correct(corrected) => {
      for edit recap in @recaps {
        if recap.position == corrected { recap.present.retain(other => other != who) }
      }

      if @awaits(who) { @reopen_if_closed() }
    }
    :close => @is_closed = true
    :reopen => @is_closed = false
    :join => @concerned.push(who)
    :step_off => @concerned.retain(it => it != who)
    :add(people) => @concerned.extend(people)
    :take_off(other) => {
      @concerned.retain(it => it != other)
      if not @recaps.is_empty() { @due_back.push(other) }
    }
    :hand_over(other) => @owner = other
    :take_over => {
      @owner = who
      @reopen_if_closed()
    }
    :reword(wording) => {
      @replaced.push((position, @wording))
      @wording = wording
    }
  }
}

pub fn Model.enable(edit self, who: Int) {
  @leavers.retain(it => it != who)
  for edit topic in @topics {
    if not topic.due_back.has(who) { continue }
    topic.due_back.retain(it => it != who)
    topic.concerned.push(who)
    topic.post_count += 1
    if topic.awaits(who) { topic.reopen_if_closed() }
  }
}

// The reopening is a post of its own.
fn ModelTopic.reopen_if_closed(edit self) {
  if @is_closed { @post_count += 1 }
  @is_closed = false
}

// ## The mail

// The headlines of what someone is sent when another person's move takes a topic from `was` to
// `now`.
pub fn mail_for(who: Int, was: ModelTopic, now: ModelTopic) -> List<Text> {
  (was_on, is_on) = (was.concerned.has(who), now.concerned.has(who))
  has_new_turn = now.unanswered(who).size > was.unanswered(who).size
  is_ticked = now.recaps[was.recaps.size..].any(it => it.ticked.has(who))
  is_ready = now.awaited().is_empty() and not was.awaited().is_empty()
  mails: List<(Text, Bool)> = [
    ("Decided", is_on and now.is_closed and not was.is_closed),
    ("Now yours", now.owner == who and was.owner != who),
    ("Open again", is_on and was.is_closed and not now.is_closed),
    ("Ready to close", now.owner == who and is_ready),
    ("This concerns you", is_on and not was_on and not has_new_turn),
    ("Ticked as present", is_ticked),
    ("You've been taken off", was_on and not is_on),
    ("Your turn", has_new_turn),
  ]

  mails.filter(((_, is_due)) => is_due).map(((headline, _)) => headline)
}

// ## The grid

// The conversations in a period of this many days, which includes today, as if those who have left
// had never been on the team.
pub fn Model.conversations(self, days: Int) -> List<ModelRecap> {
  var recaps = @topics.flat_map(topic => topic.recaps.filter(it => it.days_ago < days))
  for edit recap in recaps {
    recap.concerned.retain(who => not @leavers.has(who))
    recap.ticked.retain(who => not @leavers.has(who))
    recap.present.retain(who => not @leavers.has(who))
  }

  recaps
}

// Returns how many of these they missed, and how many concerned them.
pub fn misses(recaps: [ModelRecap], who: Int) -> (Int, Int) {
  theirs = recaps.filter(it => it.concerned.has(who))
  (theirs.count(it => not it.present.has(who)), theirs.size)
}

// The same, among the conversations that someone else was at.
pub fn misses_with(recaps: [ModelRecap], who: Int, other: Int) -> (Int, Int) {
  misses(recaps.filter(it => other != who and it.present.has(other)), who)
}
