// Drawing a random run for model_runs.tests. This uses only the model, and no server.
import random
import ./model { Model, ModelSpell, ModelTopic, Move, everyone }

// A stale call is sent from the screen that they last loaded. Before any other, they load it again.
pub data Call { who: Int, topic: Int, move: Move, is_stale: Bool }

pub type Step =
  | call(Call)
  | set_disabled(who: Int, is_disabled: Bool)
  | replace_spell(who: Int, removed: ModelSpell?, added: ModelSpell?)
  | next_day

// The model, and what each person's screen shows of each topic.
pub data World { model: Model, screens: List<List<ModelTopic>> }

// There's one public topic and one private.
fn World.draw(edit rng: random.Rng) -> World {
  topics = [false, true].map(is_private => {
    owner = rng.below(everyone.size)
    ModelTopic { owner, concerned: [owner] + some_people(edit rng), is_private }
  })

  World { model: Model { topics }, screens: everyone.map(_ => copy topics) }
}

pub fn World.allows(self, call: Call) -> Bool {
  shown = if call.is_stale { @screens[call.who] } else { @model.topics }
  @model.allows(call.who, call.topic, call.move, shown[call.topic])
}

pub fn World.can_load(self, who: Int, topic: Int) -> Bool {
  not @model.leavers.has(who) and @model.topics[topic].shows_to(who)
}

pub fn World.reloads_for(self, call: Call) -> Bool {
  not call.is_stale and @can_load(call.who, call.topic)
}

pub fn World.apply(edit self, step: Step) {
  match step {
    :call(call) => {
      if @reloads_for(call) { @screens[call.who][call.topic] = @model.topics[call.topic] }
      if @allows(call) { @model.apply(call.who, call.topic, call.move) }
    }
    :set_disabled(who, true) => @model.leavers.push(who)
    :set_disabled(who, false) => @model.enable(who)
    :replace_spell(_, removed, added) => _ = @model.replace_spell(removed, added)
    :next_day => @model.today += 1
  }
}

// Calls that are drawn blindly are mostly refused, and a run of them gets nowhere. So three in four
// are drawn again until they'd work from a fresh screen.
fn World.draw_step(self, edit rng: random.Rng) -> Step {
  if rng.below(10) == 0 {
    who = if @model.leavers.size < 2 { rng.below(everyone.size) } else { @model.leavers[0] }
    return :set_disabled(who, not @model.leavers.has(who))
  }

  if rng.below(6) == 0 { return @draw_leave(edit rng) }
  if rng.below(3) == 0 and @next_to_shut_out() is some(call) { return :call(call) }
  if rng.below(4) == 0 and @next_to_go_ahead(edit rng) is some(step) { return step }

  // Now and then the caller doesn't know that anyone has left.
  belief = World {
    ..self,
    model: if rng.below(4) == 0 { Model { ..@model, leavers: [] } } else { @model },
  }

  var call = @draw_call(edit rng)
  retries = if rng.below(4) == 0 { 0 } else { 50 }
  for _ in 0..retries {
    if not belief.allows(call) { call = @draw_call(edit rng) }
  }

  // An edit is seldom behind, since only the owner's own edits can put it so.
  :call(Call { ..call, is_stale: rng.below(if call.move is :reword(_) { 2 } else { 4 }) == 0 })
}

// Most spells are around today. The rest are around an earlier recap's day.
fn World.draw_leave(self, edit rng: random.Rng) -> Step {
  who = rng.below(everyone.size)
  if rng.below(4) == 0 or @model.leavers.has(who) { return :next_day }
  first = @model.today + [-30, -2, -1, 0, 0, 0, 1, 2][rng.below(8)]
  spell = ModelSpell { who, first, last: first + rng.below(5) - 1 }
  theirs = @model.spells.filter(it => it.who == who)
  if theirs.is_empty() or rng.below(2) == 0 { return :replace_spell(who, none, spell) }
  :replace_spell(who, theirs[rng.below(theirs.size)], if rng.below(2) == 0 { spell } else { none })
}

// An owner who takes off someone who is disabled, and tries to close, is too rare to leave to
// chance.
fn World.next_to_shut_out(self) -> Call? {
  for number, topic in @model.topics {
    if topic.is_closed or topic.recaps.is_empty() or @model.leavers.has(topic.owner) { continue }
    closing = Call { who: topic.owner, topic: number, move: :close, is_stale: false }
    if @model.leavers.first_where(who => topic.concerned.has(who)) is some(leaver) {
      return Call { ..closing, move: :take_off(leaver) }
    }

    if not topic.due_back.is_empty() { return closing }
  }

  none
}

// So is a topic that waits only for people who are away. This takes a step toward that, or tries
// to go ahead.
fn World.next_to_go_ahead(self, edit rng: random.Rng) -> Step? {
  number = rng.below(@model.topics.size)
  topic = @model.topics[number]
  if topic.awaited().is_empty() or topic.awaited().any(it => @model.leavers.has(it)) { return none }
  attempt = Call { who: topic.owner, topic: number, move: :go_ahead, is_stale: rng.below(4) == 0 }
  who = topic.awaited().first_where(it => it == topic.owner or not @model.is_away(it))
    else return :call(attempt)
  if rng.below(6) == 0 { return :call(attempt) }
  if who == topic.owner {
    return :call(Call { who, topic: number, move: :add_nothing, is_stale: false })
  }

  :replace_spell(who, none, ModelSpell { who, first: @model.today, last: @model.today })
}

fn World.draw_call(self, edit rng: random.Rng) -> Call {
  topic = rng.below(@model.topics.size)
  (people, other) = (some_people(edit rng), rng.below(everyone.size))
  positions = [0] + @model.topics[topic].recaps.map(it => it.position)
  day = @model.today - [0, 29, 30, 89, 90][rng.below(5)]  // These are at the periods' edges.

  // Ticking everyone lets a topic close at once, and a correction then has to open it again.
  listed = everyone.filter(who => @model.topics[topic].concerned.has(who))
  moves: List<Move> = [
    :recap(listed, day),
    :recap(people, day),
    :reply,
    :add_nothing,
    :correct(positions[rng.below(positions.size)]),
    :close,
    :reopen,
    :join,
    :step_off,
    :add(people),
    :take_off(other),
    :hand_over(other),
    :take_over,
    :go_ahead,
    :reword((titles[rng.below(titles.size)], backgrounds[rng.below(backgrounds.size)])),
  ]

  Call { who: rng.below(everyone.size), topic, move: moves[rng.below(moves.size)], is_stale: false }
}

// There are so few that an edit often changes only one, or neither, or goes back to an earlier one.
const titles: List<Text> = ["Desks", "Chairs"]
const backgrounds: List<Text> = ["", "Upstairs"]

fn some_people(edit rng: random.Rng) -> List<Int> { everyone.filter(_ => rng.below(2) == 0) }

// Returns where a run starts, and its steps.
pub fn draw_run(seed: Size) -> (World, List<Step>) {
  var rng = random.new(seed), steps = List<Step>()
  first = World.draw(edit rng)
  var world = copy first
  for _ in 0..90 {
    step = world.draw_step(edit rng)
    world.apply(step)
    steps.push(step)
  }

  (first, steps)
}
