// Random runs of calls, each of which the server has to treat as the model in model.tests does.
import calls { Edit, Seen }
import random
import time
import server/scenarios { Checkpoint, Reply, TestClient, checkpoint, wait }
import ./absences { Tally }
import ./account { signed_in }
import ./board { Card, Shelf }
import ./closing { Revision }
import ./grid { Period }
import ./main { play }
import ./model {
  Model, ModelRecap, ModelTopic, Move, Wording, everyone, mail_for, misses, misses_with, names,
}
import ./office { Actor, hire, lunch, on_day }
import ./people
import ./recaps
import ./responses { Prompt }
import ./seating
import ./thread { Thread }
import ./timeline { Post }
import ./topics { Details }

with scenarios

// ## Drawing a run

// A stale call is sent from the screen that they last loaded. Before any other, they load it again.
data Call { who: Int, topic: Int, move: Move, is_stale: Bool }

type Step = call(Call) | set_disabled(who: Int, is_disabled: Bool)

// The model, and what each person's screen shows of each topic.
data World { model: Model, screens: List<List<ModelTopic>> }

// There's one public topic and one private.
fn World.draw(edit rng: random.Rng) -> World {
  topics = [false, true].map(is_private => {
    owner = rng.below(everyone.size)
    ModelTopic { owner, concerned: [owner] + some_people(edit rng), is_private }
  })

  World { model: Model { topics }, screens: everyone.map(_ => copy topics) }
}

fn World.allows(self, call: Call) -> Bool {
  shown = if call.is_stale { @screens[call.who] } else { @model.topics }
  @model.allows(call.who, call.topic, call.move, shown[call.topic])
}

fn World.can_load(self, who: Int, topic: Int) -> Bool {
  not @model.leavers.has(who) and @model.topics[topic].shows_to(who)
}

fn World.reloads_for(self, call: Call) -> Bool {
  not call.is_stale and @can_load(call.who, call.topic)
}

fn World.apply(edit self, step: Step) {
  match step {
    :call(call) => {
      if @reloads_for(call) { @screens[call.who][call.topic] = @model.topics[call.topic] }
      if @allows(call) { @model.topics[call.topic].apply(call.who, call.move) }
    }
    :set_disabled(who, true) => @model.leavers.push(who)
    :set_disabled(who, false) => @model.enable(who)
  }
}

// Calls that are drawn blindly are mostly refused, and a run of them gets nowhere. So three in four
// are drawn again until they'd work from a fresh screen.
fn World.draw_step(self, edit rng: random.Rng) -> Step {
  if rng.below(10) == 0 {
    who = if @model.leavers.size < 2 { rng.below(everyone.size) } else { @model.leavers[0] }
    return :set_disabled(who, not @model.leavers.has(who))
  }

  if rng.below(3) == 0 and @next_to_shut_out() is some(call) { return :call(call) }

  // Now and then the caller doesn't know that anyone has left.
  belief = World {
    ..self,
    model: if rng.below(4) == 0 { Model { topics: @model.topics } } else { @model },
  }

  var call = @draw_call(edit rng)
  retries = if rng.below(4) == 0 { 0 } else { 50 }
  for _ in 0..retries {
    if not belief.allows(call) { call = @draw_call(edit rng) }
  }

  :call(Call { ..call, is_stale: rng.below(4) == 0 })
}

// An owner who takes off someone who is disabled, and tries to close, is too rare to leave to
// chance.
fn World.next_to_shut_out(self) -> Call? {
  for number, topic in @model.topics {
    if topic.is_closed or topic.recaps.is_empty() or @model.leavers.has(topic.owner) { continue }
    closing = Call { who: topic.owner, topic: number, move: :close, is_stale: false }
    if @model.leavers.first_where(who => topic.concerned.has(who)) is some(leaver) {
      return Call { ..closing, move: :take_off(leaver) }
    }

    if not topic.due_back.is_empty() { return closing }
  }

  none
}

fn World.draw_call(self, edit rng: random.Rng) -> Call {
  topic = rng.below(@model.topics.size)
  (people, other) = (some_people(edit rng), rng.below(everyone.size))
  positions = [0] + @model.topics[topic].recaps.map(it => it.position)
  days_ago = [0, 29, 30, 89, 90][rng.below(5)]  // These are at the edges of the grid's periods.

  // Ticking everyone lets a topic close at once, and a correction then has to open it again.
  listed = everyone.filter(who => @model.topics[topic].concerned.has(who))
  moves: List<Move> = [
    :recap(listed, days_ago),
    :recap(people, days_ago),
    :reply,
    :add_nothing,
    :correct(positions[rng.below(positions.size)]),
    :close,
    :reopen,
    :join,
    :step_off,
    :add(people),
    :take_off(other),
    :hand_over(other),
    :take_over,
    :reword((titles[rng.below(titles.size)], backgrounds[rng.below(backgrounds.size)])),
  ]

  Call { who: rng.below(everyone.size), topic, move: moves[rng.below(moves.size)], is_stale: false }
}

// There are so few that an edit often changes only one, or neither, or goes back to an earlier one.
const titles: List<Text> = ["Desks", "Chairs"]
const backgrounds: List<Text> = ["", "Upstairs"]

fn some_people(edit rng: random.Rng) -> List<Int> { everyone.filter(_ => rng.below(2) == 0) }

// Returns where a run starts, and its steps.
fn draw_run(seed: Size) -> (World, List<Step>) {
  var rng = random.new(seed), steps = List<Step>()
  first = World.draw(edit rng)
  var world = copy first
  for _ in 0..60 {
    step = world.draw_step(edit rng)
    world.apply(step)
    steps.push(step)
  }

  (first, steps)
}

// ## Playing it on the server

// What a topic's screen sends back with a decision.
data Screen { prompt: Prompt, revision: Revision, details: Details }

fn Screen.new(shown: Thread) -> Screen {
  Screen { prompt: shown.prompt, revision: shown.revision, details: shown.details }
}

data Office { admin: TestClient, team: List<Actor>, ids: List<Text>, screens: List<List<Screen>> }

// Everyone starts with the owner's screen, so an outsider's call is as good as a forger's could be.
fn Office.new(model: Model) -> Office {
  team = names.map(name => hire(name))
  ids = model.topics.map(
    it => team[it.owner].start("Desks", it.concerned.map(who => team[who]), it.is_private)
  )
  screens = [0, 1].map(topic => Screen(team[model.topics[topic].owner].thread(ids[topic])))
  Office { admin: signed_in("admin"), team, ids, screens: everyone.map(_ => copy screens) }
}

fn day_of(days_ago: Int) -> time.Date {
  on_day("2027-03-01").plus_days(-days_ago) else panic("that isn't a date")
}

fn Office.send(self, call: Call) -> Reply {
  (id, screen) = (@ids[call.topic], @screens[call.who][call.topic])
  client = @team[call.who].client
  request = match call.move {
    :recap(ticked, days_ago) =>
      Server.recaps.post(id, lunch(ticked.map(who => @team[who]), "{day_of(days_ago)}"))
    :reply => Server.responses.reply(Seen.of(screen.prompt), "Good.")
    :add_nothing => Server.responses.add_nothing(Seen.of(screen.prompt))
    :correct(position) => Server.recaps.correct(id, position)
    :close => Server.closing.close(Seen.of(screen.revision), "Done.")
    :reopen => Server.closing.reopen(Seen.of(screen.revision))
    :join => Server.seating.join(id)
    :step_off => Server.seating.step_off(id)
    :add(people) => Server.seating.add(id, people.map(who => @team[who].id))
    :take_off(who) => Server.seating.remove(id, @team[who].id)
    :hand_over(who) => Server.seating.hand_over(id, @team[who].id)
    :take_over => Server.seating.take_over(id)
    :reword((title, background)) => {
      change = Edit.of(screen.details, Details { title, background })
      return client.post_call(Server.topics.reword(id, change))
    }
  }

  client.post_call(request)
}

// `world` is as it was before this step.
fn Office.play_step(edit self, step: Step, world: World) {
  match step {
    :call(call) => {
      if world.reloads_for(call) {
        @screens[call.who][call.topic] = Screen(@team[call.who].thread(@ids[call.topic]))
      }

      status = @send(call).status()
      expect status < 500 and (status == 200) == world.allows(call)
      is_off =
        not (world.model.topics[call.topic].shows_to(call.who) or world.model.leavers.has(call.who))
      if is_off and call.move is not :correct(_) { expect status == 404 }
    }
    :set_disabled(who, is_disabled) => {
      @admin.send(Server.people.set_disabled(@team[who].id, is_disabled))
      if not is_disabled { @team[who].client = signed_in(names[who]) }
    }
  }
}

fn Office.compare_thread(self, world: World, who: Int, number: Int) {
  if not world.can_load(who, number) {
    excerpt = world.model.topics[number].excerpt(who)
    if not excerpt.is_empty() and not world.model.leavers.has(who) {
      return @compare_excerpt(excerpt, who, number)
    }

    expect @team[who].thread(@ids[number]) fails e
      and e.kind == if world.model.leavers.has(who) { :signed_out } else { :not_found }
    return
  }

  (shown, topic) = (@team[who].thread(@ids[number]), world.model.topics[number])
  expect shown.owner.name == names[topic.owner] and shown.is_closed == topic.is_closed
  expect shown.posts.size == topic.post_count
  expect (shown.details.title, shown.details.background) == topic.wording
  expect shown.posts.filter_map(replaced_by) == topic.replaced
  expect shown.is_my_turn == topic.awaits(who) and shown.unanswered == topic.unanswered(who)
  expect shown.seats.map(seat => (seat.person.name, seat.turn is :awaited))
    == everyone.filter(it => topic.concerned.has(it)).map(it => (names[it], topic.awaits(it)))
  for recap in topic.recaps {
    expect shown.posts[recap.position].happening is :recap(conversation)
      and conversation.present.map(it => it.name) == recap.present.map(it => names[it])
      and conversation.may_correct == recap.present.has(who)
  }
}

fn replaced_by(post: Post) -> (Int, Wording)? {
  :rewording(some(details)) = post.happening else return none
  (post.position, (details.title, details.background))
}

fn Office.compare_excerpt(self, expected: [ModelRecap], who: Int, number: Int) {
  expect @team[who].client.send(Server.thread.get(@ids[number])) is :excerpt(shown)
    and shown.map(
      it => (it.position, it.writer, it.day, it.ticked.map(person => person.name), it.is_corrected)
    )
      == expected.map(
        it => (
          it.position,
          names[it.writer],
          day_of(it.days_ago),
          it.ticked.map(person => names[person]),
          not it.present.has(who),
        )
      )
}

fn Office.compare_board(self, model: Model, who: Int) {
  client = @team[who].client
  duties = client.send(Server.board.duties())
  expect ids_of(duties.to_answer) == @ids_where(model, it => it.awaits(who))
  expect ids_of(duties.to_close) == @ids_where(model, it => {
    it.owner == who and not it.is_closed and not it.recaps.is_empty() and it.awaited().is_empty()
  })

  for shelf in Shelf.all {
    expected = @ids_where(model, it => match shelf {
      :open => it.shows_to(who) and not it.is_closed
      :mine => it.concerned.has(who) and not it.is_closed
      :closed => it.shows_to(who) and it.is_closed
    })

    expect ids_of(client.send(Server.board.list(shelf, "", 1)).cards) == expected
  }

  for word in ["Desks", "Upstairs"] {
    expected = @ids_where(model, it => {
      it.shows_to(who) and not it.is_closed and (it.wording.0 == word or it.wording.1 == word)
    })

    expect ids_of(client.send(Server.board.list(:open, word, 1)).cards) == expected
  }
}

fn ids_of(cards: [Card]) -> List<Text> { cards.map(card => card.id).sorted() }

fn Office.ids_where(self, model: Model, is_wanted: fn(ModelTopic) -> Bool) -> List<Text> {
  [0, 1].filter(topic => is_wanted(model.topics[topic])).map(topic => @ids[topic]).sorted()
}

fn compare_mail(since: Checkpoint, step: Step, before: Model, after: Model) {
  wait(mail_delay)
  for who in everyone {
    is_told = not (step is :call(call) and call.who == who) and not after.leavers.has(who)
    due = [0, 1]
      .flat_map(topic => mail_for(who, before.topics[topic], after.topics[topic]))
      .filter(_ => is_told)
      .sorted()
    sent = since.outgoing_calls("MAIL {names[who]}@example.com")
    expect sent.map(mail => Text(mail.header("subject").cut(':').0)).sorted() == due
  }
}

const mail_delay = 2s

fn Office.compare_grid(self, model: Model, period: Period, days: Int) {
  (grid, talks) = (@admin.send(Server.grid.get(period)), model.conversations(days))
  expect grid.conversations == talks.size
  expect grid.corrected_ticks == talks.sum(it => it.ticked.size - it.present.size)
  expect grid.with_someone_missing
    == talks.count(it => not it.concerned.all(who => it.present.has(who)))

  // Whatever the model says, the total can't tell of an absence that no row shows.
  expect grid.with_someone_missing <= grid.rows.sum(row => row.total.missed)

  rows = everyone.filter(who => misses(talks, who).1 > 0)
  columns = everyone.filter(other => everyone.any(who => misses_with(talks, who, other).1 > 0))
  expect grid.rows.map(row => row.name) == rows.map(who => names[who])
  expect grid.columns.map(column => column.name) == columns.map(who => names[who])

  var gaps = List<(Text, Text, (Int, Int))>()
  for i, who in rows {
    expect counts(grid.rows[i].total) == misses(talks, who)
    expect grid.rows[i].cells.map(counts) == columns.map(other => misses_with(talks, who, other))
    gaps.extend(columns.map(other => (names[who], names[other], misses_with(talks, who, other))))
  }

  gaps.retain(((_, _, (missed, _))) => missed > 0)
  gaps.sort_by(((_, _, (missed, out_of))) => (-missed, out_of))
  gaps.truncate(3)
  expect grid.widest_gaps.map(gap => (gap.absent, gap.present, counts(gap.tally))) == gaps
}

fn counts(tally: Tally) -> (Int, Int) { (tally.missed, tally.out_of) }

fn play_run(seed: Size) {
  (first, steps) = draw_run(seed)
  play(() => {
    var office = Office(first.model), world = copy first
    wait(mail_delay)
    for step in steps {
      (since, before) = (checkpoint(), copy world.model)
      office.play_step(step, world)
      world.apply(step)
      compare_mail(since, step, before, world.model)
      (subject, topics): (Int, List<Int>) = match step {
        :call(call) => (call.who, [call.topic])
        :set_disabled(who, _) => (who, [0, 1])
      }

      for topic in topics {
        for who in everyone { office.compare_thread(world, who, topic) }
      }

      if not world.model.leavers.has(subject) { office.compare_board(world.model, subject) }
      for (period, days) in [(Period.month, 30), (Period.quarter, 90), (Period.all_time, 1000)] {
        office.compare_grid(world.model, period, days)
      }
    }
  })
}

test "the server allows, and shows, just what the model does" (seed: u16) {
  set_time_limit(5m)
  play_run(seed)
}

// ## What the runs reach
// A run can't find a bug in a situation that it never gets to, so these seeds are always played.

const kept_seeds = 32

test "the server agrees with the model on the kept seeds" {
  set_time_limit(5m)
  play_run(each(0..kept_seeds))
}

type Situation =
  | correction_reopens
  | correction_of_an_earlier_recap
  | correction_from_off_a_private_topic
  | stale_response
  | response_behind_a_tick
  | stale_close
  | close_after_a_recap
  | close_too_soon
  | stepping_off_in_turn
  | late_addition
  | late_addition_with_no_turn
  | awaited_leaver_taken_off
  | handing_over
  | handing_to_a_leaver
  | closed_topic_taken_over
  | outsider_calls
  | call_after_stepping_off
  | rewording_after_a_response
  | second_rewording
  | rewording_that_changes_nothing
  | stale_rewording

fn World.is_in(self, situation: Situation, call: Call) -> Bool {
  (who, move, topic) = (call.who, call.move, @model.topics[call.topic])
  if @model.leavers.has(who) { return false }
  works = @allows(call)
  is_behind = not works and @allows(Call { ..call, is_stale: false })
  var next = copy topic
  next.apply(who, move)
  match situation {
    :correction_reopens => works and move is :correct(_) and topic.is_closed and not next.is_closed
    :correction_of_an_earlier_recap =>
      works and move is :correct(position) and topic.recaps.last()?.position != position
    :correction_from_off_a_private_topic =>
      works and move is :correct(_) and topic.is_private and not topic.concerned.has(who)
    :stale_response => is_behind and move is :reply | :add_nothing
    :response_behind_a_tick => {
      unseen = topic.recaps[@screens[who][call.topic].recaps.size..]
      is_behind
        and move is :reply | :add_nothing
        and not unseen.is_empty()
        and unseen.all(it => it.present.has(who))
    }
    :stale_close => is_behind and move is :close
    :close_after_a_recap => works and move is :close and not topic.recaps.is_empty()
    :close_too_soon => move is :close and topic.owner == who and not topic.awaited().is_empty()
    :stepping_off_in_turn => move is :step_off and topic.owner != who and topic.awaits(who)
    :late_addition => works and move is :add(_) and next.awaited() != topic.awaited()
    :late_addition_with_no_turn => works
      and move is :add(people)
      and not topic.recaps.is_empty()
      and people.any(it => not topic.concerned.has(it) and not next.awaits(it))
    :awaited_leaver_taken_off => works and move is :take_off(other) and topic.awaits(other)
    :handing_over => works and move is :hand_over(_)
    :handing_to_a_leaver => move is :hand_over(_)
      and not works
      and Model { topics: @model.topics }.allows(who, call.topic, move, topic)
    :closed_topic_taken_over => works and move is :take_over and topic.is_closed
    :rewording_after_a_response => works
      and next.wording != topic.wording
      and topic.recaps.any(it => not it.heard_since.is_empty())
    :second_rewording => works and next.wording != topic.wording and not topic.replaced.is_empty()
    :rewording_that_changes_nothing => works and move == :reword(topic.wording)
    :stale_rewording => is_behind and move is :reword(_)
    :outsider_calls => not topic.shows_to(who) and topic.excerpt(who).is_empty()
    :call_after_stepping_off =>
      not works and not topic.shows_to(who) and not topic.excerpt(who).is_empty()
  }
}

// What becomes of a topic when someone who was taken off it is enabled again.
type Return = to_a_turn | to_no_turn | reopening | staying_closed | to_a_private_topic

fn World.has_return(self, kind: Return, who: Int) -> Bool {
  var next = copy @model
  next.enable(who)
  [0, 1].any(number => {
    (was, now) = (@model.topics[number], next.topics[number])
    was.due_back.has(who) and match kind {
      :to_a_turn => not was.is_closed and now.awaits(who)
      :to_no_turn => not was.is_closed and not now.awaits(who)
      :reopening => was.is_closed and not now.is_closed
      :staying_closed => now.is_closed
      :to_a_private_topic => was.is_private
    }
  })
}

test "the kept seeds reach each situation that matters" {
  var unreached: List<Situation> = copy Situation.all, returns: List<Return> = copy Return.all
  for seed in 0..kept_seeds {
    (first, steps) = draw_run(seed)
    var world = copy first
    for step in steps {
      if step is :call(call) {
        unreached.retain(situation => not world.is_in(situation, call))
      }

      if step is :set_disabled(who, false) {
        returns.retain(kind => not world.has_return(kind, who))
      }

      world.apply(step)
    }
  }

  expect unreached == [] and returns == []
}
