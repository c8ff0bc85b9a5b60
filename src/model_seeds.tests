// A run can't find a bug in a situation that it never gets to. So model_runs.tests always plays the
// kept seeds, and this checks that they get to each one that matters.
import ./model { Model, both_topics }
import ./model_draws { Call, Step, World, draw_run }

pub const kept_seeds = 48

type Situation =
  | correction_reopens
  | correction_of_an_earlier_recap
  | correction_from_off_a_private_topic
  | stale_response
  | response_behind_a_tick
  | stale_close
  | close_after_a_recap
  | close_too_soon
  | stepping_off_in_turn
  | late_addition
  | late_addition_with_no_turn
  | awaited_leaver_taken_off
  | handing_over
  | handing_to_a_leaver
  | closed_topic_taken_over
  | outsider_calls
  | call_after_stepping_off
  | rewording_after_a_response
  | second_rewording
  | rewording_that_changes_nothing
  | stale_rewording
  | going_ahead
  | going_ahead_too_soon
  | stale_going_ahead
  | recap_after_going_ahead
  | close_after_going_ahead
  | close_without_someone_away
  | return_to_a_turn
  | return_to_no_turn
  | return_that_reopens
  | return_that_leaves_closed
  | return_to_a_private_topic

// `world` is as it was before this step.
fn reaches(world: World, step: Step, situation: Situation) -> Bool {
  match step {
    :call(call) => call_reaches(world, call, situation)
    :set_disabled(who, false) => return_reaches(world.model, who, situation)
    else => false
  }
}

fn call_reaches(world: World, call: Call, situation: Situation) -> Bool {
  (who, move, topic) = (call.who, call.move, world.model.topics[call.topic])
  if world.model.leavers.has(who) { return false }
  works = world.allows(call)
  is_behind = not works and world.allows(Call { ..call, is_stale: false })
  var next = copy topic
  next.apply(who, move)
  match situation {
    :correction_reopens => works and move is :correct(_) and topic.is_closed and not next.is_closed
    :correction_of_an_earlier_recap =>
      works and move is :correct(position) and topic.recaps.last()?.position != position
    :correction_from_off_a_private_topic =>
      works and move is :correct(_) and topic.is_private and not topic.concerned.has(who)
    :stale_response => is_behind and move is :reply | :add_nothing
    :response_behind_a_tick => {
      unseen = topic.recaps[world.screens[who][call.topic].recaps.size..]
      is_behind
        and move is :reply | :add_nothing
        and not unseen.is_empty()
        and unseen.all(it => it.present.has(who))
    }
    :stale_close => is_behind and move is :close
    :close_after_a_recap => works and move is :close and not topic.recaps.is_empty()
    :close_too_soon => move is :close and topic.owner == who and not topic.awaited().is_empty()
    :stepping_off_in_turn => move is :step_off and topic.owner != who and topic.awaits(who)
    :late_addition => works and move is :add(_) and next.awaited() != topic.awaited()
    :late_addition_with_no_turn => works
      and move is :add(people)
      and not topic.recaps.is_empty()
      and people.any(it => not topic.concerned.has(it) and not next.awaits(it))
    :awaited_leaver_taken_off => works and move is :take_off(other) and topic.awaits(other)
    :handing_over => works and move is :hand_over(_)
    :handing_to_a_leaver => move is :hand_over(_)
      and not works
      and Model { ..world.model, leavers: [] }.allows(who, call.topic, move, topic)
    :closed_topic_taken_over => works and move is :take_over and topic.is_closed
    :rewording_after_a_response => works
      and next.wording != topic.wording
      and topic.recaps.any(it => not it.heard_since.is_empty())
    :second_rewording => works and next.wording != topic.wording and not topic.replaced.is_empty()
    :rewording_that_changes_nothing => works and move == :reword(topic.wording)
    :stale_rewording => is_behind and move is :reword(_)
    :going_ahead => works and move is :go_ahead
    :going_ahead_too_soon => move is :go_ahead
      and topic.owner == who
      and not topic.awaited().all(it => world.model.is_away(it))
    :stale_going_ahead => is_behind and move is :go_ahead
    :recap_after_going_ahead => works and move is :recap(_, _) and topic.is_going_ahead
    :close_after_going_ahead => works and move is :close and topic.is_going_ahead
    :close_without_someone_away => move is :close and world.allows(Call { ..call, move: :go_ahead })
    :outsider_calls => not topic.shows_to(who) and topic.excerpt(who).is_empty()
    :call_after_stepping_off =>
      not works and not topic.shows_to(who) and not topic.excerpt(who).is_empty()
    else => false
  }
}

// What becomes of a topic when someone who was taken off it is enabled again.
fn return_reaches(before: Model, who: Int, situation: Situation) -> Bool {
  var next = copy before
  next.enable(who)
  both_topics.any(number => {
    (was, now) = (before.topics[number], next.topics[number])
    was.due_back.has(who) and match situation {
      :return_to_a_turn => not was.is_closed and now.awaits(who)
      :return_to_no_turn => not was.is_closed and not now.awaits(who)
      :return_that_reopens => was.is_closed and not now.is_closed
      :return_that_leaves_closed => now.is_closed
      :return_to_a_private_topic => was.is_private
      else => false
    }
  })
}

test "the kept seeds reach each situation that matters" {
  var unreached: List<Situation> = copy Situation.all
  for seed in 0..kept_seeds {
    (first, steps) = draw_run(seed)
    var world = copy first
    for step in steps {
      unreached.retain(situation => not reaches(world, step, situation))
      world.apply(step)
    }
  }

  expect unreached == []
}
