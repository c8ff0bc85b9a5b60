// What's proved about whose turn it is. None of this runs, and its definitions are taken from the
// spec, so they share no helper with the code in topic.stet.
import ./topic { Entry, Topic }

pub spec fn was_absent(topic: Topic, person: Text, position: Int) -> Bool {
  0 <= position < topic.entries.size
    and topic.entries[position].event is :recap(recap)
    and (not recap.ticked.has(person) or any entry in topic.entries {
      entry.author == person and entry.event is :correction(of) and of == position
    })
}

// They were ticked, and haven't corrected that.
pub spec fn stands_as_present(topic: Topic, person: Text, position: Int) -> Bool {
  0 <= position < topic.entries.size
    and topic.entries[position].event is :recap(_)
    and not was_absent(topic, person, position)
}

spec fn has_responded_after(topic: Topic, person: Text, position: Int) -> Bool {
  any later in 0..topic.entries.size {
    later > position
      and topic.entries[later].author == person
      and topic.entries[later].event is :reply | :nothing_to_add
  }
}

pub spec fn is_owed_a_turn(topic: Topic, person: Text) -> Bool {
  any position in 0..topic.entries.size {
    was_absent(topic, person, position) and not has_responded_after(topic, person, position)
  }
}

pub proof fn a_topic_awaits_just_those_owed_a_turn(topic: Topic, person: Text) {
  claim topic.awaits(person) == (topic.concerned.has(person) and is_owed_a_turn(topic, person))
}

pub proof fn hearing_everyone_leaves_nobody_out(topic: Topic) {
  claim topic.has_heard_everyone()
    == (every person in topic.concerned { not is_owed_a_turn(topic, person) })
}

// The rest are about the harm that mustn't happen, whatever is recorded next.

fn with_entry(topic: Topic, entry: Entry) -> Topic {
  var next = copy topic
  next.record(entry)
  next
}

pub proof fn nobody_else_can_use_up_your_turn(topic: Topic, person: Text, entry: Entry) {
  require is_owed_a_turn(topic, person) and entry.author != person
  claim is_owed_a_turn(with_entry(topic, entry), person)
}

pub proof fn an_earlier_answer_never_covers_a_new_recap(topic: Topic, person: Text, entry: Entry) {
  require topic.concerned.has(person)
  require entry.event is :recap(recap) and not recap.ticked.has(person)
  claim not with_entry(topic, entry).has_heard_everyone()
}

pub proof fn one_response_is_always_enough(topic: Topic, entry: Entry) {
  require entry.event is :reply | :nothing_to_add
  claim not with_entry(topic, entry).awaits(entry.author)
}

// So a turn that they're owed is still theirs when they're enabled, whatever happened meanwhile.
pub proof fn nobody_else_can_give_up_your_seat(topic: Topic, person: Text, entry: Entry) {
  require is_owed_a_turn(topic, person) and entry.author != person
  require topic.concerned.has(person) or topic.keeps_a_seat_for(person)

  spec next = with_entry(topic, entry)
  claim next.concerned.has(person) or next.keeps_a_seat_for(person)
}
