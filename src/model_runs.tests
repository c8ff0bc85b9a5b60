// Random runs of calls, each of which the server has to treat as the model in model.tests does.
import server/scenarios { checkpoint, wait }
import ./grid { Period }
import ./main { play }
import ./model { Unsent, both_topics, everyone }
import ./model_comparisons {
  compare_board, compare_grid, compare_lists, compare_mail, compare_thread,
}
import ./model_draws { draw_run }
import ./model_office { Office, coordinator, mail_delay }
import ./model_seeds { kept_seeds }

with scenarios

const periods: List<(Period, Int)> = [(:month, 30), (:quarter, 90), (:all_time, 1000)]

fn play_run(seed: Size) {
  (first, steps) = draw_run(seed)
  play(() => {
    var office = Office(first.model), world = copy first, unsent = List<Unsent>()
    wait(mail_delay)
    for i, step in steps {
      (since, before) = (checkpoint(), copy world.model)
      office.play_step(step, world)
      world.apply(step)
      compare_mail(office, since, step, before, world.model, edit unsent)
      (subject, topics): (Int, List<Int>) = match step {
        :call(call) => (call.who, [call.topic])
        :set_disabled(who, _) | :replace_spell(who, _, _) => (who, both_topics)
        :next_day => (0, both_topics)
      }

      for topic in topics {
        for who in everyone { compare_thread(office, world, who, topic) }
      }

      if not world.model.leavers.has(subject) { compare_board(office, world.model, subject) }
      for (period, days) in periods { compare_grid(office, world.model, period, days) }

      // There are too many lists to read at every step, so readers, rows and periods take turns.
      reader = if i % 5 == 0 or world.model.leavers.has(coordinator) {
        none
      } else {
        some(coordinator)
      }

      (period, days) = periods[i % periods.size]
      compare_lists(office, world.model, reader, i % everyone.size, period, days)
    }
  })
}

test "the server allows, and shows, just what the model does" (seed: u16) {
  set_time_limit(5m)
  play_run(seed)
}

test "the server agrees with the model on the kept seeds" {
  set_time_limit(5m)
  play_run(each(0..kept_seeds))
}
