// Playing a run's steps on the server, which has to accept just those that the model does.
import calls { Edit, Seen }
import time
import server/scenarios { Reply, TestClient, move_clock, wait }
import ./account { signed_in }
import ./closing { Revision }
import ./leave
import ./model { Model, ModelSpell, both_topics, everyone, names }
import ./model_draws { Call, Step, World }
import ./office { Actor, hire, lunch, on_day }
import ./people
import ./provisional
import ./recaps
import ./responses { Prompt }
import ./seating
import ./spells { Days }
import ./thread { Thread }
import ./topics { Details }

// What a topic's screen sends back with a decision.
pub data Screen { prompt: Prompt, revision: Revision, details: Details }

fn Screen.new(shown: Thread) -> Screen {
  Screen { prompt: shown.prompt, revision: shown.revision, details: shown.details }
}

pub data Office {
  admin: TestClient,
  team: List<Actor>,
  ids: List<Text>,
  screens: List<List<Screen>>,
}

// This one may see the grid's lists, like the admin, but can also be on the private topic.
pub const coordinator = 3

// Everyone starts with the owner's screen, so an outsider's call is as good as a forger's could be.
pub fn Office.new(model: Model) -> Office {
  team =
    everyone.map(who => hire(names[who], if who == coordinator { :coordinator } else { :member }))
  ids = model.topics.map(
    it => team[it.owner].start("Desks", it.concerned.map(who => team[who]), it.is_private)
  )
  screens = both_topics.map(topic => Screen(team[model.topics[topic].owner].thread(ids[topic])))
  Office { admin: signed_in("admin"), team, ids, screens: everyone.map(_ => copy screens) }
}

pub fn day_of(day: Int) -> time.Date {
  on_day("2027-03-01").plus_days(day) else panic("that isn't a date")
}

fn days_of(spell: ModelSpell) -> Days {
  Days { first: day_of(spell.first), last: day_of(spell.last) }
}

fn send_spell(sender: Actor, removed: ModelSpell?, added: ModelSpell?) -> Reply {
  saved = sender.spells().first_where(it => it.days == removed.map(days_of))
  match (saved, added.map(days_of)) {
    (none, some(days)) => sender.client.post_call(Server.leave.add(days))
    (some(spell), some(days)) =>
      sender.client.post_call(Server.leave.change(spell.id, Edit.of(spell.days, days)))
    (some(spell), none) => sender.client.post_call(Server.leave.remove(Seen.of(spell)))
    (none, none) => panic("the server has lost a spell")
  }
}

fn Office.send(self, call: Call) -> Reply {
  (id, screen) = (@ids[call.topic], @screens[call.who][call.topic])
  client = @team[call.who].client
  request = match call.move {
    :recap(ticked, day) =>
      Server.recaps.post(id, lunch(ticked.map(who => @team[who]), "{day_of(day)}"))
    :reply => Server.responses.reply(Seen.of(screen.prompt), "Good.")
    :add_nothing => Server.responses.add_nothing(Seen.of(screen.prompt))
    :correct(position) => Server.recaps.correct(id, position)
    :close => Server.closing.close(Seen.of(screen.revision), "Done.")
    :reopen => Server.closing.reopen(Seen.of(screen.revision))
    :go_ahead => Server.provisional.post(Seen.of(screen.revision), "Mezzanine.")
    :join => Server.seating.join(id)
    :step_off => Server.seating.step_off(id)
    :add(people) => Server.seating.add(id, people.map(who => @team[who].id))
    :take_off(who) => Server.seating.remove(id, @team[who].id)
    :hand_over(who) => Server.seating.hand_over(id, @team[who].id)
    :take_over => Server.seating.take_over(id)
    :reword((title, background)) => {
      change = Edit.of(screen.details, Details { title, background })
      return client.post_call(Server.topics.reword(id, change))
    }
  }

  client.post_call(request)
}

pub const mail_delay = 2s

// `world` is as it was before this step.
pub fn Office.play_step(edit self, step: Step, world: World) {
  match step {
    :call(call) => {
      if world.reloads_for(call) {
        @screens[call.who][call.topic] = Screen(@team[call.who].thread(@ids[call.topic]))
      }

      status = @send(call).status()
      expect status < 500 and (status == 200) == world.allows(call)
      is_off =
        not (world.model.topics[call.topic].shows_to(call.who) or world.model.leavers.has(call.who))
      if is_off and call.move is not :correct(_) { expect status == 404 }
    }
    :set_disabled(who, is_disabled) => {
      @admin.send(Server.people.set_disabled(@team[who].id, is_disabled))
      if not is_disabled { @team[who].client = signed_in(names[who]) }
    }
    :replace_spell(who, removed, added) => {
      var model = copy world.model
      is_saved = model.replace_spell(removed, added)
      expect send_spell(@team[who], removed, added).status() == if is_saved { 200 } else { 400 }
      expect @team[who].spells().map(it => it.days)
        == model.spells.filter(it => it.who == who).sorted_by(it => it.first).map(days_of)
    }
    :next_day => {
      move_clock(24h)
      wait(mail_delay)  // The server takes a moment to notice.
    }
  }
}
