// Random runs of calls, each of which the server has to treat as the model in model.tests does.
import calls { Edit, Seen }
import random
import time
import server/scenarios { Checkpoint, Reply, TestClient, checkpoint, move_clock, wait }
import ./absences { Figure, Tally }
import ./account { signed_in }
import ./board { Card, Shelf }
import ./closing { Revision }
import ./grid { Period }
import ./leave
import ./main { play }
import ./model {
  Model, ModelRecap, ModelSpell, ModelTopic, Move, Unsent, Wording, everyone, figure_of, mail_for,
  misses_with, names,
}
import ./misses
import ./office { Actor, hire, lunch, on_day }
import ./people
import ./provisional
import ./recaps
import ./responses { Prompt }
import ./seating
import ./spells { Days }
import ./thread { Thread }
import ./timeline { Post }
import ./topics { Details }

with scenarios

// ## Drawing a run

// A stale call is sent from the screen that they last loaded. Before any other, they load it again.
data Call { who: Int, topic: Int, move: Move, is_stale: Bool }

type Step =
  | call(Call)
  | set_disabled(who: Int, is_disabled: Bool)
  | replace_spell(who: Int, removed: ModelSpell?, added: ModelSpell?)
  | next_day

// The model, and what each person's screen shows of each topic.
data World { model: Model, screens: List<List<ModelTopic>> }

// There's one public topic and one private.
fn World.draw(edit rng: random.Rng) -> World {
  topics = [false, true].map(is_private => {
    owner = rng.below(everyone.size)
    ModelTopic { owner, concerned: [owner] + some_people(edit rng), is_private }
  })

  World { model: Model { topics }, screens: everyone.map(_ => copy topics) }
}

fn World.allows(self, call: Call) -> Bool {
  shown = if call.is_stale { @screens[call.who] } else { @model.topics }
  @model.allows(call.who, call.topic, call.move, shown[call.topic])
}

fn World.can_load(self, who: Int, topic: Int) -> Bool {
  not @model.leavers.has(who) and @model.topics[topic].shows_to(who)
}

fn World.reloads_for(self, call: Call) -> Bool {
  not call.is_stale and @can_load(call.who, call.topic)
}

fn World.apply(edit self, step: Step) {
  match step {
    :call(call) => {
      if @reloads_for(call) { @screens[call.who][call.topic] = @model.topics[call.topic] }
      if @allows(call) { @model.apply(call.who, call.topic, call.move) }
    }
    :set_disabled(who, true) => @model.leavers.push(who)
    :set_disabled(who, false) => @model.enable(who)
    :replace_spell(_, removed, added) => _ = @model.replace_spell(removed, added)
    :next_day => @model.today += 1
  }
}

// Calls that are drawn blindly are mostly refused, and a run of them gets nowhere. So three in four
// are drawn again until they'd work from a fresh screen.
fn World.draw_step(self, edit rng: random.Rng) -> Step {
  if rng.below(10) == 0 {
    who = if @model.leavers.size < 2 { rng.below(everyone.size) } else { @model.leavers[0] }
    return :set_disabled(who, not @model.leavers.has(who))
  }

  if rng.below(6) == 0 { return @draw_leave(edit rng) }
  if rng.below(3) == 0 and @next_to_shut_out() is some(call) { return :call(call) }
  if rng.below(4) == 0 and @next_to_go_ahead(edit rng) is some(step) { return step }

  // Now and then the caller doesn't know that anyone has left.
  belief = World {
    ..self,
    model: if rng.below(4) == 0 { Model { ..@model, leavers: [] } } else { @model },
  }

  var call = @draw_call(edit rng)
  retries = if rng.below(4) == 0 { 0 } else { 50 }
  for _ in 0..retries {
    if not belief.allows(call) { call = @draw_call(edit rng) }
  }

  // An edit is seldom behind, since only the owner's own edits can put it so.
  :call(Call { ..call, is_stale: rng.below(if call.move is :reword(_) { 2 } else { 4 }) == 0 })
}

// Most spells are around today. The rest are around an earlier recap's day.
fn World.draw_leave(self, edit rng: random.Rng) -> Step {
  who = rng.below(everyone.size)
  if rng.below(4) == 0 or @model.leavers.has(who) { return :next_day }
  first = @model.today + [-30, -2, -1, 0, 0, 0, 1, 2][rng.below(8)]
  spell = ModelSpell { who, first, last: first + rng.below(5) - 1 }
  theirs = @model.spells.filter(it => it.who == who)
  if theirs.is_empty() or rng.below(2) == 0 { return :replace_spell(who, none, spell) }
  :replace_spell(who, theirs[rng.below(theirs.size)], if rng.below(2) == 0 { spell } else { none })
}

// An owner who takes off someone who is disabled, and tries to close, is too rare to leave to
// chance.
fn World.next_to_shut_out(self) -> Call? {
  for number, topic in @model.topics {
    if topic.is_closed or topic.recaps.is_empty() or @model.leavers.has(topic.owner) { continue }
    closing = Call { who: topic.owner, topic: number, move: :close, is_stale: false }
    if @model.leavers.first_where(who => topic.concerned.has(who)) is some(leaver) {
      return Call { ..closing, move: :take_off(leaver) }
    }

    if not topic.due_back.is_empty() { return closing }
  }

  none
}

// So is a topic that waits only for people who are away. This takes a step toward that, or tries
// to go ahead.
fn World.next_to_go_ahead(self, edit rng: random.Rng) -> Step? {
  number = rng.below(@model.topics.size)
  topic = @model.topics[number]
  if topic.awaited().is_empty() or topic.awaited().any(it => @model.leavers.has(it)) { return none }
  attempt = Call { who: topic.owner, topic: number, move: :go_ahead, is_stale: rng.below(4) == 0 }
  who = topic.awaited().first_where(it => it == topic.owner or not @model.is_away(it))
    else return :call(attempt)
  if rng.below(6) == 0 { return :call(attempt) }
  if who == topic.owner {
    return :call(Call { who, topic: number, move: :add_nothing, is_stale: false })
  }

  :replace_spell(who, none, ModelSpell { who, first: @model.today, last: @model.today })
}

fn World.draw_call(self, edit rng: random.Rng) -> Call {
  topic = rng.below(@model.topics.size)
  (people, other) = (some_people(edit rng), rng.below(everyone.size))
  positions = [0] + @model.topics[topic].recaps.map(it => it.position)
  day = @model.today - [0, 29, 30, 89, 90][rng.below(5)]  // These are at the periods' edges.

  // Ticking everyone lets a topic close at once, and a correction then has to open it again.
  listed = everyone.filter(who => @model.topics[topic].concerned.has(who))
  moves: List<Move> = [
    :recap(listed, day),
    :recap(people, day),
    :reply,
    :add_nothing,
    :correct(positions[rng.below(positions.size)]),
    :close,
    :reopen,
    :join,
    :step_off,
    :add(people),
    :take_off(other),
    :hand_over(other),
    :take_over,
    :go_ahead,
    :reword((titles[rng.below(titles.size)], backgrounds[rng.below(backgrounds.size)])),
  ]

  Call { who: rng.below(everyone.size), topic, move: moves[rng.below(moves.size)], is_stale: false }
}

// There are so few that an edit often changes only one, or neither, or goes back to an earlier one.
const titles: List<Text> = ["Desks", "Chairs"]
const backgrounds: List<Text> = ["", "Upstairs"]

fn some_people(edit rng: random.Rng) -> List<Int> { everyone.filter(_ => rng.below(2) == 0) }

// Returns where a run starts, and its steps.
fn draw_run(seed: Size) -> (World, List<Step>) {
  var rng = random.new(seed), steps = List<Step>()
  first = World.draw(edit rng)
  var world = copy first
  for _ in 0..90 {
    step = world.draw_step(edit rng)
    world.apply(step)
    steps.push(step)
  }

  (first, steps)
}

// ## Playing it on the server

// What a topic's screen sends back with a decision.
data Screen { prompt: Prompt, revision: Revision, details: Details }

fn Screen.new(shown: Thread) -> Screen {
  Screen { prompt: shown.prompt, revision: shown.revision, details: shown.details }
}

data Office { admin: TestClient, team: List<Actor>, ids: List<Text>, screens: List<List<Screen>> }

// This one may see the grid's lists, like the admin, but can also be on the private topic.
const coordinator = 3

// Everyone starts with the owner's screen, so an outsider's call is as good as a forger's could be.
fn Office.new(model: Model) -> Office {
  team =
    everyone.map(who => hire(names[who], if who == coordinator { :coordinator } else { :member }))
  ids = model.topics.map(
    it => team[it.owner].start("Desks", it.concerned.map(who => team[who]), it.is_private)
  )
  screens = [0, 1].map(topic => Screen(team[model.topics[topic].owner].thread(ids[topic])))
  Office { admin: signed_in("admin"), team, ids, screens: everyone.map(_ => copy screens) }
}

fn day_of(day: Int) -> time.Date {
  on_day("2027-03-01").plus_days(day) else panic("that isn't a date")
}

fn days_of(spell: ModelSpell) -> Days {
  Days { first: day_of(spell.first), last: day_of(spell.last) }
}

fn send_spell(sender: Actor, removed: ModelSpell?, added: ModelSpell?) -> Reply {
  saved = sender.spells().first_where(it => it.days == removed.map(days_of))
  match (saved, added.map(days_of)) {
    (none, some(days)) => sender.client.post_call(Server.leave.add(days))
    (some(spell), some(days)) =>
      sender.client.post_call(Server.leave.change(spell.id, Edit.of(spell.days, days)))
    (some(spell), none) => sender.client.post_call(Server.leave.remove(Seen.of(spell)))
    (none, none) => panic("the server has lost a spell")
  }
}

fn Office.send(self, call: Call) -> Reply {
  (id, screen) = (@ids[call.topic], @screens[call.who][call.topic])
  client = @team[call.who].client
  request = match call.move {
    :recap(ticked, day) =>
      Server.recaps.post(id, lunch(ticked.map(who => @team[who]), "{day_of(day)}"))
    :reply => Server.responses.reply(Seen.of(screen.prompt), "Good.")
    :add_nothing => Server.responses.add_nothing(Seen.of(screen.prompt))
    :correct(position) => Server.recaps.correct(id, position)
    :close => Server.closing.close(Seen.of(screen.revision), "Done.")
    :reopen => Server.closing.reopen(Seen.of(screen.revision))
    :go_ahead => Server.provisional.post(Seen.of(screen.revision), "Mezzanine.")
    :join => Server.seating.join(id)
    :step_off => Server.seating.step_off(id)
    :add(people) => Server.seating.add(id, people.map(who => @team[who].id))
    :take_off(who) => Server.seating.remove(id, @team[who].id)
    :hand_over(who) => Server.seating.hand_over(id, @team[who].id)
    :take_over => Server.seating.take_over(id)
    :reword((title, background)) => {
      change = Edit.of(screen.details, Details { title, background })
      return client.post_call(Server.topics.reword(id, change))
    }
  }

  client.post_call(request)
}

// `world` is as it was before this step.
fn Office.play_step(edit self, step: Step, world: World) {
  match step {
    :call(call) => {
      if world.reloads_for(call) {
        @screens[call.who][call.topic] = Screen(@team[call.who].thread(@ids[call.topic]))
      }

      status = @send(call).status()
      expect status < 500 and (status == 200) == world.allows(call)
      is_off =
        not (world.model.topics[call.topic].shows_to(call.who) or world.model.leavers.has(call.who))
      if is_off and call.move is not :correct(_) { expect status == 404 }
    }
    :set_disabled(who, is_disabled) => {
      @admin.send(Server.people.set_disabled(@team[who].id, is_disabled))
      if not is_disabled { @team[who].client = signed_in(names[who]) }
    }
    :replace_spell(who, removed, added) => {
      var model = copy world.model
      is_saved = model.replace_spell(removed, added)
      expect send_spell(@team[who], removed, added).status() == if is_saved { 200 } else { 400 }
      expect @team[who].spells().map(it => it.days)
        == model.spells.filter(it => it.who == who).sorted_by(it => it.first).map(days_of)
    }
    :next_day => {
      move_clock(24h)
      wait(mail_delay)  // The server takes a moment to notice.
    }
  }
}

fn Office.compare_thread(self, world: World, who: Int, number: Int) {
  if not world.can_load(who, number) {
    excerpt = world.model.topics[number].excerpt(who)
    if not excerpt.is_empty() and not world.model.leavers.has(who) {
      return @compare_excerpt(excerpt, who, number)
    }

    expect @team[who].thread(@ids[number]) fails e
      and e.kind == if world.model.leavers.has(who) { :signed_out } else { :not_found }
    return
  }

  (shown, topic) = (@team[who].thread(@ids[number]), world.model.topics[number])
  expect shown.owner.name == names[topic.owner] and shown.is_closed == topic.is_closed
  expect shown.posts.size == topic.post_count
  expect (shown.details.title, shown.details.background) == topic.wording
  expect shown.posts.filter_map(replaced_by) == topic.replaced
  expect shown.is_my_turn == topic.awaits(who) and shown.unanswered == topic.unanswered(who)
  expect shown.seats.map(seat => (seat.person.name, seat.turn is :awaited))
    == everyone.filter(it => topic.concerned.has(it)).map(it => (names[it], topic.awaits(it)))
  expect shown.seats.map(seat => seat.away_until)
    == everyone
      .filter(it => topic.concerned.has(it))
      .map(it => world.model.away_until(it).map(day_of))
  expect shown.posts.filter(post => post.happening is :provisional(_)).map(post => post.position)
    == topic.provisionals
  expect shown.going_ahead.map(it => Int(it))
    == if topic.is_going_ahead { topic.provisionals.last() } else { none }
  expect shown.may_go_ahead == world.model.allows(who, number, :go_ahead, topic)
  for recap in topic.recaps {
    expect shown.posts[recap.position].happening is :recap(conversation)
      and conversation.present.map(it => it.name) == recap.present.map(it => names[it])
      and conversation.may_correct == recap.present.has(who)
  }
}

fn replaced_by(post: Post) -> (Int, Wording)? {
  :rewording(some(details)) = post.happening else return none
  (post.position, (details.title, details.background))
}

fn Office.compare_excerpt(self, expected: [ModelRecap], who: Int, number: Int) {
  expect @team[who].client.send(Server.thread.get(@ids[number])) is :excerpt(shown)
    and shown.map(
      it => (it.position, it.writer, it.day, it.ticked.map(person => person.name), it.is_corrected)
    )
      == expected.map(
        it => (
          it.position,
          names[it.writer],
          day_of(it.day),
          it.ticked.map(person => names[person]),
          not it.present.has(who),
        )
      )
}

fn Office.compare_board(self, model: Model, who: Int) {
  client = @team[who].client
  duties = client.send(Server.board.duties())
  expect ids_of(duties.to_answer) == @ids_where(model, it => it.awaits(who))
  expect ids_of(duties.to_close) == @ids_where(model, it => {
    it.owner == who and not it.is_closed and not it.recaps.is_empty() and it.awaited().is_empty()
  })

  for shelf in Shelf.all {
    expected = @ids_where(model, it => match shelf {
      :open => it.shows_to(who) and not it.is_closed
      :mine => it.concerned.has(who) and not it.is_closed
      :closed => it.shows_to(who) and it.is_closed
    })

    expect ids_of(client.send(Server.board.list(shelf, "", 1)).cards) == expected
  }

  going_ahead = client.send(Server.board.list(:open, "", 1)).cards.filter(it => it.is_going_ahead)
  expect ids_of(going_ahead) == @ids_where(model, it => it.shows_to(who) and it.is_going_ahead)

  for word in ["Desks", "Upstairs", "Mezzanine"] {
    expected = @ids_where(model, it => {
      is_decided = word == "Mezzanine" and not it.provisionals.is_empty()
      it.shows_to(who)
        and not it.is_closed
        and (it.wording.0 == word or it.wording.1 == word or is_decided)
    })

    expect ids_of(client.send(Server.board.list(:open, word, 1)).cards) == expected
  }
}

fn ids_of(cards: [Card]) -> List<Text> { cards.map(card => card.id).sorted() }

fn Office.ids_where(self, model: Model, is_wanted: fn(ModelTopic) -> Bool) -> List<Text> {
  [0, 1].filter(topic => is_wanted(model.topics[topic])).map(topic => @ids[topic]).sorted()
}

// `unsent` has what's being kept from those who are away.
fn Office.compare_mail(
  self,
  since: Checkpoint,
  step: Step,
  before: Model,
  after: Model,
  edit unsent: List<Unsent>,
) {
  wait(mail_delay)
  for who in everyone {
    is_told = not (step is :call(call) and call.who == who) and not after.leavers.has(who)
    due = [0, 1]
      .flat_map(topic => {
        mail_for(who, before.topics[topic], after.topics[topic])
          .map(headline => Unsent { who, topic, headline })
      })
      .filter(_ => is_told)
    sent = since.outgoing_calls("MAIL {names[who]}@example.com")
    if after.is_away(who) {
      unsent.extend(due)
      expect sent.is_empty()
    } else if before.is_on_leave(who, before.today) and not after.is_on_leave(who, after.today) {
      letters = sent.map(mail => scenarios.last_as_reply([mail]).body)
      if is_told {
        @compare_catch_up(letters, after, who, unsent)
      } else {
        expect letters.is_empty()
      }

      unsent.retain(it => it.who != who)
    } else {
      expect sent.map(mail => Text(mail.header("subject").cut(':').0)).sorted()
        == due.map(it => it.headline).sorted()
    }
  }
}

fn Office.compare_catch_up(self, letters: [Text], model: Model, who: Int, unsent: [Unsent]) {
  (waiting, others) = model.catch_up(who, unsent)
  expect letters.size == min(1, waiting.size + others.size)
  letter = letters.first() else return
  (first_part, second_part) = letter.cut_text("While you were away:")
  for (part, listed) in [(first_part, waiting), (second_part else "", others)] {
    expect items_in(part) == listed.map(((number, is_ticked)) => {
      topic = model.topics[number]
      title = if topic.is_private { "A private topic" } else { topic.wording.0 }
      path = if topic.shows_to(who) or is_ticked { "/topics/{@ids[number]}" } else { "" }
      (Text(title), is_ticked, Text("https://app.example{path}"))
    })
  }
}

// The title of each topic in part of a catch-up, whether it tells of a tick, and its link.
fn items_in(part: Str) -> List<(Text, Bool, Text)> {
  var items = List<(Text, Bool, Text)>()
  lines = part.lines()
  for i, line in lines {
    if line.starts_with("https://") {
      items.push((Text(lines[i - 2]), lines[i - 1].contains("ticked"), Text(line)))
    }
  }

  items
}

const mail_delay = 2s

fn Office.compare_grid(self, model: Model, period: Period, days: Int) {
  (grid, talks) = (@admin.send(Server.grid.get(period)), model.conversations(days))
  expect grid.conversations == talks.size
  expect grid.corrected_ticks == talks.sum(it => it.ticked.size - it.present.size)
  expect grid.with_someone_missing
    == talks.count(it => not it.concerned.all(who => it.present.has(who)))

  // Whatever the model says, the total can't tell of an absence that no row shows.
  expect grid.with_someone_missing <= grid.rows.sum(row => row.total.missed)

  rows =
    everyone.filter(who => figure_of(talks, who, none).1 + model.missed_in_leave(who, days) > 0)
  columns = everyone.filter(other => everyone.any(who => misses_with(talks, who, other).1 > 0))
  expect grid.rows.map(row => row.name) == rows.map(who => names[who])
  expect grid.columns.map(column => column.name) == columns.map(who => names[who])

  var gaps = List<(Text, Text, (Int, Int))>()
  for i, who in rows {
    expect counts(grid.rows[i].total) == figure_of(talks, who, none)
    expect grid.rows[i].in_leave == model.missed_in_leave(who, days)
    expect grid.rows[i].cells.map(counts) == columns.map(other => misses_with(talks, who, other))
    gaps.extend(columns.map(other => (names[who], names[other], misses_with(talks, who, other))))
  }

  gaps.retain(((_, _, (missed, _))) => missed > 0)
  gaps.sort_by(((_, _, (missed, out_of))) => (-missed, out_of))
  gaps.truncate(3)
  expect grid.widest_gaps.map(gap => (gap.absent, gap.present, counts(gap.tally))) == gaps
  for gap in grid.widest_gaps {
    expect gap.figure == @figure(number_of(gap.absent), number_of(gap.present))
  }
}

fn number_of(name: Text) -> Int { names.find(name) else panic("nobody has that name") }

fn Office.figure(self, who: Int, other: Int?) -> Figure {
  Figure { person: @team[who].id, colleague: other.map(it => @team[it].id) }
}

// Compares the first page behind each figure in someone's row. The admin reads it if no `reader`
// does.
fn Office.compare_lists(self, model: Model, reader: Int?, who: Int, period: Period, days: Int) {
  client = if reader is some(it) { @team[it].client } else { @admin }
  for other in [none] + everyone.map(it => some(it)) {
    answer = client.send(Server.misses.list(@figure(who, other), period, 1))
    expect (answer is none) == model.leavers.any(it => it == who or it == other)
    list = answer else continue
    behind = model.behind(who, other, days)
    readable = behind.filter(((number, _)) => {
      not model.topics[number].is_private
        or reader is some(it) and model.topics[number].concerned.has(it)
    })

    expect counts(list.tally) == figure_of(model.conversations(days), who, other)
    expect list.unlisted == behind.size - readable.size
    expect list.lines.map(it => (it.topic_id, it.position, it.day, it.title, it.present))
      == readable[..min(20, readable.size)].map(
        ((number, recap)) => (
          @ids[number],
          recap.position,
          day_of(recap.day),
          model.topics[number].wording.0,
          recap.present.map(it => names[it]),
        )
      )
  }
}

fn counts(tally: Tally) -> (Int, Int) { (tally.missed, tally.out_of) }

const periods: List<(Period, Int)> = [(:month, 30), (:quarter, 90), (:all_time, 1000)]

fn play_run(seed: Size) {
  (first, steps) = draw_run(seed)
  play(() => {
    var office = Office(first.model), world = copy first, unsent = List<Unsent>()
    wait(mail_delay)
    for i, step in steps {
      (since, before) = (checkpoint(), copy world.model)
      office.play_step(step, world)
      world.apply(step)
      office.compare_mail(since, step, before, world.model, edit unsent)
      (subject, topics): (Int, List<Int>) = match step {
        :call(call) => (call.who, [call.topic])
        :set_disabled(who, _) | :replace_spell(who, _, _) => (who, [0, 1])
        :next_day => (0, [0, 1])
      }

      for topic in topics {
        for who in everyone { office.compare_thread(world, who, topic) }
      }

      if not world.model.leavers.has(subject) { office.compare_board(world.model, subject) }
      for (period, days) in periods { office.compare_grid(world.model, period, days) }

      // There are too many lists to read at every step, so readers, rows and periods take turns.
      reader = if i % 5 == 0 or world.model.leavers.has(coordinator) {
        none
      } else {
        some(coordinator)
      }

      (period, days) = periods[i % periods.size]
      office.compare_lists(world.model, reader, i % everyone.size, period, days)
    }
  })
}

test "the server allows, and shows, just what the model does" (seed: u16) {
  set_time_limit(5m)
  play_run(seed)
}

// ## What the runs reach
// A run can't find a bug in a situation that it never gets to, so these seeds are always played.

const kept_seeds = 48

test "the server agrees with the model on the kept seeds" {
  set_time_limit(5m)
  play_run(each(0..kept_seeds))
}

type Situation =
  | correction_reopens
  | correction_of_an_earlier_recap
  | correction_from_off_a_private_topic
  | stale_response
  | response_behind_a_tick
  | stale_close
  | close_after_a_recap
  | close_too_soon
  | stepping_off_in_turn
  | late_addition
  | late_addition_with_no_turn
  | awaited_leaver_taken_off
  | handing_over
  | handing_to_a_leaver
  | closed_topic_taken_over
  | outsider_calls
  | call_after_stepping_off
  | rewording_after_a_response
  | second_rewording
  | rewording_that_changes_nothing
  | stale_rewording
  | going_ahead
  | going_ahead_too_soon
  | stale_going_ahead
  | recap_after_going_ahead
  | close_after_going_ahead
  | close_without_someone_away

fn World.is_in(self, situation: Situation, call: Call) -> Bool {
  (who, move, topic) = (call.who, call.move, @model.topics[call.topic])
  if @model.leavers.has(who) { return false }
  works = @allows(call)
  is_behind = not works and @allows(Call { ..call, is_stale: false })
  var next = copy topic
  next.apply(who, move)
  match situation {
    :correction_reopens => works and move is :correct(_) and topic.is_closed and not next.is_closed
    :correction_of_an_earlier_recap =>
      works and move is :correct(position) and topic.recaps.last()?.position != position
    :correction_from_off_a_private_topic =>
      works and move is :correct(_) and topic.is_private and not topic.concerned.has(who)
    :stale_response => is_behind and move is :reply | :add_nothing
    :response_behind_a_tick => {
      unseen = topic.recaps[@screens[who][call.topic].recaps.size..]
      is_behind
        and move is :reply | :add_nothing
        and not unseen.is_empty()
        and unseen.all(it => it.present.has(who))
    }
    :stale_close => is_behind and move is :close
    :close_after_a_recap => works and move is :close and not topic.recaps.is_empty()
    :close_too_soon => move is :close and topic.owner == who and not topic.awaited().is_empty()
    :stepping_off_in_turn => move is :step_off and topic.owner != who and topic.awaits(who)
    :late_addition => works and move is :add(_) and next.awaited() != topic.awaited()
    :late_addition_with_no_turn => works
      and move is :add(people)
      and not topic.recaps.is_empty()
      and people.any(it => not topic.concerned.has(it) and not next.awaits(it))
    :awaited_leaver_taken_off => works and move is :take_off(other) and topic.awaits(other)
    :handing_over => works and move is :hand_over(_)
    :handing_to_a_leaver => move is :hand_over(_)
      and not works
      and Model { ..@model, leavers: [] }.allows(who, call.topic, move, topic)
    :closed_topic_taken_over => works and move is :take_over and topic.is_closed
    :rewording_after_a_response => works
      and next.wording != topic.wording
      and topic.recaps.any(it => not it.heard_since.is_empty())
    :second_rewording => works and next.wording != topic.wording and not topic.replaced.is_empty()
    :rewording_that_changes_nothing => works and move == :reword(topic.wording)
    :stale_rewording => is_behind and move is :reword(_)
    :going_ahead => works and move is :go_ahead
    :going_ahead_too_soon =>
      move is :go_ahead and topic.owner == who and not topic.awaited().all(it => @model.is_away(it))
    :stale_going_ahead => is_behind and move is :go_ahead
    :recap_after_going_ahead => works and move is :recap(_, _) and topic.is_going_ahead
    :close_after_going_ahead => works and move is :close and topic.is_going_ahead
    :close_without_someone_away => move is :close and @allows(Call { ..call, move: :go_ahead })
    :outsider_calls => not topic.shows_to(who) and topic.excerpt(who).is_empty()
    :call_after_stepping_off =>
      not works and not topic.shows_to(who) and not topic.excerpt(who).is_empty()
  }
}

// What becomes of a topic when someone who was taken off it is enabled again.
type Return = to_a_turn | to_no_turn | reopening | staying_closed | to_a_private_topic

fn World.has_return(self, kind: Return, who: Int) -> Bool {
  var next = copy @model
  next.enable(who)
  [0, 1].any(number => {
    (was, now) = (@model.topics[number], next.topics[number])
    was.due_back.has(who) and match kind {
      :to_a_turn => not was.is_closed and now.awaits(who)
      :to_no_turn => not was.is_closed and not now.awaits(who)
      :reopening => was.is_closed and not now.is_closed
      :staying_closed => now.is_closed
      :to_a_private_topic => was.is_private
    }
  })
}

test "the kept seeds reach each situation that matters" {
  var unreached: List<Situation> = copy Situation.all, returns: List<Return> = copy Return.all
  for seed in 0..kept_seeds {
    (first, steps) = draw_run(seed)
    var world = copy first
    for step in steps {
      if step is :call(call) {
        unreached.retain(situation => not world.is_in(situation, call))
      }

      if step is :set_disabled(who, false) {
        returns.retain(kind => not world.has_return(kind, who))
      }

      world.apply(step)
    }
  }

  expect unreached == [] and returns == []
}
