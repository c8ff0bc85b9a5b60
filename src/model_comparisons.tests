// Comparing what the server shows and sends, after a step of a run, with what the model says.
import server/scenarios { Checkpoint, wait }
import ./absences { Figure, Tally }
import ./board { Card, Shelf }
import ./grid { Period }
import ./misses
import ./model {
  Model, ModelRecap, ModelTopic, Unsent, Wording, both_topics, everyone, figure_of, mail_for,
  misses_with, names,
}
import ./model_draws { Step, World }
import ./model_office { Office, day_of, mail_delay }
import ./thread
import ./timeline { Post }

// ## A topic's screen

pub fn compare_thread(office: Office, world: World, who: Int, number: Int) {
  if not world.can_load(who, number) {
    excerpt = world.model.topics[number].excerpt(who)
    if not excerpt.is_empty() and not world.model.leavers.has(who) {
      return compare_excerpt(office, excerpt, who, number)
    }

    expect office.team[who].thread(office.ids[number]) fails e
      and e.kind == if world.model.leavers.has(who) { :signed_out } else { :not_found }
    return
  }

  (shown, topic) = (office.team[who].thread(office.ids[number]), world.model.topics[number])
  expect shown.owner.name == names[topic.owner] and shown.is_closed == topic.is_closed
  expect shown.posts.size == topic.post_count
  expect (shown.details.title, shown.details.background) == topic.wording
  expect shown.posts.filter_map(replaced_by) == topic.replaced
  expect shown.is_my_turn == topic.awaits(who) and shown.unanswered == topic.unanswered(who)
  expect shown.seats.map(seat => (seat.person.name, seat.turn is :awaited))
    == everyone.filter(it => topic.concerned.has(it)).map(it => (names[it], topic.awaits(it)))
  expect shown.seats.map(seat => seat.away_until)
    == everyone
      .filter(it => topic.concerned.has(it))
      .map(it => world.model.away_until(it).map(day_of))
  expect shown.posts.filter(post => post.happening is :provisional(_)).map(post => post.position)
    == topic.provisionals
  expect shown.going_ahead.map(it => Int(it))
    == if topic.is_going_ahead { topic.provisionals.last() } else { none }
  expect shown.may_go_ahead == world.model.allows(who, number, :go_ahead, topic)
  for recap in topic.recaps {
    expect shown.posts[recap.position].happening is :recap(conversation)
      and conversation.present.map(it => it.name) == recap.present.map(it => names[it])
      and conversation.may_correct == recap.present.has(who)
  }
}

fn replaced_by(post: Post) -> (Int, Wording)? {
  :rewording(some(details)) = post.happening else return none
  (post.position, (details.title, details.background))
}

fn compare_excerpt(office: Office, expected: [ModelRecap], who: Int, number: Int) {
  expect office.team[who].client.send(Server.thread.get(office.ids[number])) is :excerpt(shown)
    and shown.map(
      it => (it.position, it.writer, it.day, it.ticked.map(person => person.name), it.is_corrected)
    )
      == expected.map(
        it => (
          it.position,
          names[it.writer],
          day_of(it.day),
          it.ticked.map(person => names[person]),
          not it.present.has(who),
        )
      )
}

// ## The board

pub fn compare_board(office: Office, model: Model, who: Int) {
  client = office.team[who].client
  duties = client.send(Server.board.duties())
  expect ids_of(duties.to_answer) == ids_where(office, model, it => it.awaits(who))
  expect ids_of(duties.to_close) == ids_where(office, model, it => {
    it.owner == who and not it.is_closed and not it.recaps.is_empty() and it.awaited().is_empty()
  })

  for shelf in Shelf.all {
    expected = ids_where(office, model, it => match shelf {
      :open => it.shows_to(who) and not it.is_closed
      :mine => it.concerned.has(who) and not it.is_closed
      :closed => it.shows_to(who) and it.is_closed
    })

    expect ids_of(client.send(Server.board.list(shelf, "", 1)).cards) == expected
  }

  going_ahead = client.send(Server.board.list(:open, "", 1)).cards.filter(it => it.is_going_ahead)
  expect ids_of(going_ahead)
    == ids_where(office, model, it => it.shows_to(who) and it.is_going_ahead)

  for word in ["Desks", "Upstairs", "Mezzanine"] {
    expected = ids_where(office, model, it => {
      is_decided = word == "Mezzanine" and not it.provisionals.is_empty()
      it.shows_to(who)
        and not it.is_closed
        and (it.wording.0 == word or it.wording.1 == word or is_decided)
    })

    expect ids_of(client.send(Server.board.list(:open, word, 1)).cards) == expected
  }
}

fn ids_of(cards: [Card]) -> List<Text> { cards.map(card => card.id).sorted() }

fn ids_where(office: Office, model: Model, is_wanted: fn(ModelTopic) -> Bool) -> List<Text> {
  both_topics
    .filter(topic => is_wanted(model.topics[topic]))
    .map(topic => office.ids[topic])
    .sorted()
}

// ## The mail

// `unsent` has what's being kept from those who are away.
pub fn compare_mail(
  office: Office,
  since: Checkpoint,
  step: Step,
  before: Model,
  after: Model,
  edit unsent: List<Unsent>,
) {
  wait(mail_delay)
  for who in everyone {
    is_told = not (step is :call(call) and call.who == who) and not after.leavers.has(who)
    due = both_topics
      .flat_map(topic => {
        mail_for(who, before.topics[topic], after.topics[topic])
          .map(headline => Unsent { who, topic, headline })
      })
      .filter(_ => is_told)
    sent = since.outgoing_calls("MAIL {names[who]}@example.com")
    if after.is_away(who) {
      unsent.extend(due)
      expect sent.is_empty()
    } else if before.is_on_leave(who, before.today) and not after.is_on_leave(who, after.today) {
      letters = sent.map(mail => scenarios.last_as_reply([mail]).body)
      if is_told {
        compare_catch_up(office, letters, after, who, unsent)
      } else {
        expect letters.is_empty()
      }

      unsent.retain(it => it.who != who)
    } else {
      expect sent.map(mail => Text(mail.header("subject").cut(':').0)).sorted()
        == due.map(it => it.headline).sorted()
    }
  }
}

fn compare_catch_up(office: Office, letters: [Text], model: Model, who: Int, unsent: [Unsent]) {
  (waiting, others) = model.catch_up(who, unsent)
  expect letters.size == min(1, waiting.size + others.size)
  letter = letters.first() else return
  (first_part, second_part) = letter.cut_text("While you were away:")
  for (part, listed) in [(first_part, waiting), (second_part else "", others)] {
    expect items_in(part) == listed.map(((number, is_ticked)) => {
      topic = model.topics[number]
      title = if topic.is_private { "A private topic" } else { topic.wording.0 }
      path = if topic.shows_to(who) or is_ticked { "/topics/{office.ids[number]}" } else { "" }
      (Text(title), is_ticked, Text("https://app.example{path}"))
    })
  }
}

// The title of each topic in part of a catch-up, whether it tells of a tick, and its link.
fn items_in(part: Str) -> List<(Text, Bool, Text)> {
  var items = List<(Text, Bool, Text)>()
  lines = part.lines()
  for i, line in lines {
    if line.starts_with("https://") {
      items.push((Text(lines[i - 2]), lines[i - 1].contains("ticked"), Text(line)))
    }
  }

  items
}

// ## The grid and its lists

pub fn compare_grid(office: Office, model: Model, period: Period, days: Int) {
  (grid, talks) = (office.admin.send(Server.grid.get(period)), model.conversations(days))
  expect grid.conversations == talks.size
  expect grid.corrected_ticks == talks.sum(it => it.ticked.size - it.present.size)
  expect grid.with_someone_missing
    == talks.count(it => not it.concerned.all(who => it.present.has(who)))

  // Whatever the model says, the total can't tell of an absence that no row shows.
  expect grid.with_someone_missing <= grid.rows.sum(row => row.total.missed)

  rows =
    everyone.filter(who => figure_of(talks, who, none).1 + model.missed_in_leave(who, days) > 0)
  columns = everyone.filter(other => everyone.any(who => misses_with(talks, who, other).1 > 0))
  expect grid.rows.map(row => row.name) == rows.map(who => names[who])
  expect grid.columns.map(column => column.name) == columns.map(who => names[who])

  var gaps = List<(Text, Text, (Int, Int))>()
  for i, who in rows {
    expect counts(grid.rows[i].total) == figure_of(talks, who, none)
    expect grid.rows[i].in_leave == model.missed_in_leave(who, days)
    expect grid.rows[i].cells.map(counts) == columns.map(other => misses_with(talks, who, other))
    gaps.extend(columns.map(other => (names[who], names[other], misses_with(talks, who, other))))
  }

  gaps.retain(((_, _, (missed, _))) => missed > 0)
  gaps.sort_by(((_, _, (missed, out_of))) => (-missed, out_of))
  gaps.truncate(3)
  expect grid.widest_gaps.map(gap => (gap.absent, gap.present, counts(gap.tally))) == gaps
  for gap in grid.widest_gaps {
    expect gap.figure == figure_for(office, number_of(gap.absent), number_of(gap.present))
  }
}

fn number_of(name: Text) -> Int { names.find(name) else panic("nobody has that name") }

fn figure_for(office: Office, who: Int, other: Int?) -> Figure {
  Figure { person: office.team[who].id, colleague: other.map(it => office.team[it].id) }
}

// Compares the first page behind each figure in someone's row. The admin reads it if no `reader`
// does.
pub fn compare_lists(
  office: Office,
  model: Model,
  reader: Int?,
  who: Int,
  period: Period,
  days: Int,
) {
  client = if reader is some(it) { office.team[it].client } else { office.admin }
  for other in [none] + everyone.map(it => some(it)) {
    answer = client.send(Server.misses.list(figure_for(office, who, other), period, 1))
    expect (answer is none) == model.leavers.any(it => it == who or it == other)
    list = answer else continue
    behind = model.behind(who, other, days)
    readable = behind.filter(((number, _)) => {
      not model.topics[number].is_private
        or reader is some(it) and model.topics[number].concerned.has(it)
    })

    expect counts(list.tally) == figure_of(model.conversations(days), who, other)
    expect list.unlisted == behind.size - readable.size
    expect list.lines.map(it => (it.topic_id, it.position, it.day, it.title, it.present))
      == readable[..min(20, readable.size)].map(
        ((number, recap)) => (
          office.ids[number],
          recap.position,
          day_of(recap.day),
          model.topics[number].wording.0,
          recap.present.map(it => names[it]),
        )
      )
  }
}

fn counts(tally: Tally) -> (Int, Int) { (tally.missed, tally.out_of) }
