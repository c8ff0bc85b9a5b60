// Random runs of calls, each of which the server has to treat as the model in model.tests does.
import calls { ExportCall, Seen }
import random
import server/scenarios { TestClient }
import ./account { signed_in }
import ./closing { Revision }
import ./main { play }
import ./model { Model, ModelTopic, Move, everyone, names }
import ./office { Actor, hire, lunch, on_day }
import ./people
import ./recaps
import ./responses { Prompt }
import ./seating
import ./thread { Thread }

with scenarios

// ## Drawing a run

// A stale call is sent from the screen that they last loaded. Before any other, they load it again.
data Call { who: Int, topic: Int, move: Move, is_stale: Bool }

type Step = call(Call) | set_disabled(who: Int, is_disabled: Bool)

// The model, and what each person's screen shows of each topic.
data World { model: Model, screens: List<List<ModelTopic>> }

// There's one public topic and one private.
fn World.draw(edit rng: random.Rng) -> World {
  topics = [false, true].map(is_private => {
    owner = rng.below(everyone.size)
    ModelTopic { owner, concerned: [owner] + some_people(edit rng), is_private }
  })

  World { model: Model { topics }, screens: everyone.map(_ => copy topics) }
}

fn World.allows(self, call: Call) -> Bool {
  shown = if call.is_stale { @screens[call.who] } else { @model.topics }
  @model.allows(call.who, call.topic, call.move, shown[call.topic])
}

fn World.can_load(self, who: Int, topic: Int) -> Bool {
  not @model.leavers.has(who) and @model.topics[topic].shows_to(who)
}

fn World.reloads_for(self, call: Call) -> Bool {
  not call.is_stale and @can_load(call.who, call.topic)
}

fn World.apply(edit self, step: Step) {
  match step {
    :call(call) => {
      if @reloads_for(call) { @screens[call.who][call.topic] = @model.topics[call.topic] }
      if @allows(call) { @model.topics[call.topic].apply(call.who, call.move) }
    }
    :set_disabled(who, true) => @model.leavers.push(who)
    :set_disabled(who, false) => @model.leavers.retain(it => it != who)
  }
}

// Calls that are drawn blindly are mostly refused, and a run of them gets nowhere. So three in four
// are drawn again until they'd work from a fresh screen.
fn World.draw_step(self, edit rng: random.Rng) -> Step {
  if rng.below(10) == 0 {
    who = if @model.leavers.size < 2 { rng.below(everyone.size) } else { @model.leavers[0] }
    return :set_disabled(who, not @model.leavers.has(who))
  }

  var call = @draw_call(edit rng)
  retries = if rng.below(4) == 0 { 0 } else { 50 }
  for _ in 0..retries {
    if not @allows(call) { call = @draw_call(edit rng) }
  }

  :call(Call { ..call, is_stale: rng.below(4) == 0 })
}

fn World.draw_call(self, edit rng: random.Rng) -> Call {
  topic = rng.below(@model.topics.size)
  (people, other) = (some_people(edit rng), rng.below(everyone.size))
  positions = [0] + @model.topics[topic].recaps.map(it => it.position)
  days_ago = [0, 29, 30, 89, 90][rng.below(5)]  // These are at the edges of the grid's periods.
  moves: List<Move> = [
    :recap(people, days_ago),
    :reply,
    :add_nothing,
    :correct(positions[rng.below(positions.size)]),
    :close,
    :reopen,
    :join,
    :step_off,
    :add(people),
    :take_off(other),
    :hand_over(other),
    :take_over,
  ]

  Call { who: rng.below(everyone.size), topic, move: moves[rng.below(moves.size)], is_stale: false }
}

fn some_people(edit rng: random.Rng) -> List<Int> { everyone.filter(_ => rng.below(2) == 0) }

// Returns where a run starts, and its steps.
fn draw_run(seed: u16) -> (World, List<Step>) {
  var rng = random.new(seed), steps = List<Step>()
  first = World.draw(edit rng)
  var world = copy first
  for _ in 0..60 {
    step = world.draw_step(edit rng)
    world.apply(step)
    steps.push(step)
  }

  (first, steps)
}

// ## Playing it on the server

// What a topic's screen sends back with a decision.
data Screen { prompt: Prompt, revision: Revision }

fn Screen.new(shown: Thread) -> Screen { Screen { prompt: shown.prompt, revision: shown.revision } }

data Office { admin: TestClient, team: List<Actor>, ids: List<Text>, screens: List<List<Screen>> }

// Everyone starts with the owner's screen, so an outsider's call is as good as a forger's could be.
fn Office.new(model: Model) -> Office {
  team = names.map(name => hire(name))
  ids = model.topics.map(
    it => team[it.owner].start("Desks", it.concerned.map(who => team[who]), it.is_private)
  )
  screens = [0, 1].map(topic => Screen(team[model.topics[topic].owner].thread(ids[topic])))
  Office { admin: signed_in("admin"), team, ids, screens: everyone.map(_ => copy screens) }
}

fn Office.request_for(self, call: Call) -> ExportCall<()> {
  (id, screen) = (@ids[call.topic], @screens[call.who][call.topic])
  match call.move {
    :recap(ticked, days_ago) => {
      day = on_day("2027-03-01").plus_days(-days_ago) else panic("that isn't a date")
      Server.recaps.post(id, lunch(ticked.map(who => @team[who]), "{day}"))
    }
    :reply => Server.responses.reply(Seen.of(screen.prompt), "Good.")
    :add_nothing => Server.responses.add_nothing(Seen.of(screen.prompt))
    :correct(position) => Server.recaps.correct(id, position)
    :close => Server.closing.close(Seen.of(screen.revision), "Done.")
    :reopen => Server.closing.reopen(Seen.of(screen.revision))
    :join => Server.seating.join(id)
    :step_off => Server.seating.step_off(id)
    :add(people) => Server.seating.add(id, people.map(who => @team[who].id))
    :take_off(who) => Server.seating.remove(id, @team[who].id)
    :hand_over(who) => Server.seating.hand_over(id, @team[who].id)
    :take_over => Server.seating.take_over(id)
  }
}

// `world` is as it was before this step.
fn Office.play_step(edit self, step: Step, world: World) {
  match step {
    :call(call) => {
      if world.reloads_for(call) {
        @screens[call.who][call.topic] = Screen(@team[call.who].thread(@ids[call.topic]))
      }

      status = @team[call.who].client.post_call(@request_for(call)).status()
      expect status < 500 and (status == 200) == world.allows(call)
    }
    :set_disabled(who, is_disabled) => {
      @admin.send(Server.people.set_disabled(@team[who].id, is_disabled))
      if not is_disabled { @team[who].client = signed_in(names[who]) }
    }
  }
}

fn Office.compare_thread(self, world: World, who: Int, number: Int) {
  if not world.can_load(who, number) {
    expect @team[who].thread(@ids[number]) fails e
      and e.kind == if world.model.leavers.has(who) { :signed_out } else { :not_found }
    return
  }

  (shown, topic) = (@team[who].thread(@ids[number]), world.model.topics[number])
  expect shown.owner.name == names[topic.owner] and shown.is_closed == topic.is_closed
  expect shown.posts.size == topic.post_count
  expect shown.is_my_turn == topic.awaits(who) and shown.unanswered == topic.unanswered(who)
  expect shown.seats.map(seat => (seat.person.name, seat.turn is :awaited))
    == everyone.filter(it => topic.concerned.has(it)).map(it => (names[it], topic.awaits(it)))
  for recap in topic.recaps {
    expect shown.posts[recap.position].happening is :recap(conversation)
      and conversation.present.map(it => it.name) == recap.present.map(it => names[it])
      and conversation.may_correct == recap.present.has(who)
  }
}

fn play_run(seed: u16) {
  (first, steps) = draw_run(seed)
  play(() => {
    var office = Office(first.model), world = copy first
    for step in steps {
      office.play_step(step, world)
      world.apply(step)
      if step is :call(call) {
        for who in everyone { office.compare_thread(world, who, call.topic) }
      }
    }
  })
}

test "the server allows, and shows, just what the model does" (seed: u16) {
  set_time_limit(5m)
  play_run(seed)
}
