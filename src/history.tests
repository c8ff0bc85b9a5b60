// A topic's history through lost replies, crashes, and any order of calls.
import calls { ExportCall, Seen }
import test_tabs { css }
import server/scenarios { kill, start, wait }
import ./closing
import ./main { play }
import ./office { Actor, hire, lunch }
import ./recaps
import ./responses
import ./seating

with scenarios

test "a recap is posted once, whatever the network does" with test_tabs {
  play(() => {
    ann = hire("Ann")
    tab = ann.client.open_tab("/topics/{ann.start("Desks", [])}")
    tab.click("Post a recap")
    tab.type("What was said?", "Window seats rotate.")
    tab.set_network(each(:lost_request(1), :lost_reply(1), :repeat(5s)))
    tab.click("Post the recap")
    wait(45s)
    expect tab.count(css(".recap")) == 1 and not tab.is_visible("Post the recap")
  })
}

test "a response is saved once, even if the server crashes or its disk fails" {
  play(() => {
    (ann, bo, cy) = (hire("Ann"), hire("Bo"), hire("Cy"))
    desks = ann.start("Desks", [bo, cy])
    ann.recap(desks, [ann])
    reply = Server.responses.reply(Seen.of(bo.thread(desks).prompt), "Good.")
    same_call = bo.client.with_header("idempotency-key", "first-reply")
    _ = simulate(() => same_call.post_call(reply))
    same_call.send(reply)
    kill()
    start([])
    expect ann.thread(desks).posts.count(post => post.happening is :reply(_)) == 1
    expect ann.awaited(desks) == ["Cy"]
  })
}

// ## Against a plain model

type Who = Int where 0 <= it <= 2

type Move =
  | recap(Who, Who)
  | reply
  | add_nothing
  | correct_latest
  | close
  | reopen
  | join
  | step_off

data ModelRecap { position: Int, present: List<Int>, heard_since: List<Int> = [] }

// Person 0 owns the topic. This keeps the spec's rule in a different way from the app.
data Model {
  concerned: List<Int> = [0, 1, 2],
  recaps: List<ModelRecap> = [],
  is_closed: Bool = false,
}

fn Model.awaits(self, who: Int) -> Bool {
  @concerned.has(who) and @recaps.any(it => not it.present.has(who) and not it.heard_since.has(who))
}

fn Model.allows(self, who: Int, move: Move) -> Bool {
  may_post = @concerned.has(who) and not @is_closed
  match move {
    :recap(_, _) | :reply => may_post
    :add_nothing => may_post and @awaits(who)
    :correct_latest => @recaps.last() is some(recap) and recap.present.has(who)
    :close => may_post and who == 0 and not @concerned.any(other => @awaits(other))
    :reopen => @is_closed and who == 0
    :join => not @is_closed and not @concerned.has(who)
    :step_off => may_post and who != 0 and not @awaits(who)
  }
}

fn Model.apply(edit self, who: Int, move: Move, position: Int) {
  match move {
    :recap(first, second) => @recaps.push(ModelRecap { position, present: [first, second] })
    :reply | :add_nothing => {
      for edit recap in @recaps { recap.heard_since.push(who) }
    }
    :correct_latest => {
      @recaps[@recaps.size - 1].present.retain(other => other != who)
      if @awaits(who) { @is_closed = false }
    }
    :close => @is_closed = true
    :reopen => @is_closed = false
    :join => @concerned.push(who)
    :step_off => @concerned.retain(other => other != who)
  }
}

fn call_for(team: [Actor], who: Who, move: Move, id: Text, model: Model) -> ExportCall<()> {
  shown = team[who].thread(id)
  match move {
    :recap(first, second) => Server.recaps.post(id, lunch([team[first], team[second]]))
    :reply => Server.responses.reply(Seen.of(shown.prompt), "Good.")
    :add_nothing => Server.responses.add_nothing(Seen.of(shown.prompt))
    :correct_latest => Server.recaps.correct(id, model.recaps.last()?.position else 0)
    :close => Server.closing.close(Seen.of(shown.revision), "Done.")
    :reopen => Server.closing.reopen(Seen.of(shown.revision))
    :join => Server.seating.join(id)
    :step_off => Server.seating.step_off(id)
  }
}

test "the server allows, and waits for, just what the model does" (moves: List<(Who, Move)>) {
  set_time_limit(5m)
  play(() => {
    names: List<Text> = ["Ann", "Bo", "Cy"]
    team = names.map(name => hire(name))
    desks = team[0].start("Desks", team)
    var model = Model {}
    for (who, move) in moves {
      position = team[0].thread(desks).posts.size
      status = team[who].client.post_call(call_for(team, who, move, desks, model)).status()
      expect status < 500 and (status == 200) == model.allows(who, move)
      if status == 200 { model.apply(who, move, position) }
      expect team[0].awaited(desks) == [0, 1, 2].filter(it => model.awaits(it)).map(it => names[it])
      expect team[0].thread(desks).is_closed == model.is_closed
    }
  })
}
