// What the server saves, and the rules that it follows. Rows are held in memory, and each change is
// synced to a log on disk before the reply is sent.
import time
import server/members
import server/private_rows { Private }
import server/saved_state
import server/store
import ./catch_ups { ReturnIndexes }
import ./colleague { Colleague }
import ./notices { Reason }
import ./roles { Role }
import ./spells { Leave }
import ./team
import ./topic { Topic }
import ./topic_rules
import ./words { Subject }

pub type State {
  pub colleagues: store.Table<Text, Colleague> = store.Table(),  // by account id
  pub topics: store.Table<Text, Topic> = store.Table(),          // by id

  // By topic id, which is also each row's owner. Only access.stet can look inside one.
  pub subjects: store.Table<Text, Private<Subject>> = store.Table(),

  // The words of each recap, reply and decision, by topic id and the entry's position. These belong
  // to their topic too.
  pub posts: store.Table<(Text, Int), Private<Text>> = store.Table(),

  // What each rewording replaced, keyed and owned as posts are. The earliest releases didn't keep
  // it.
  pub replaced: store.Table<(Text, Int), Private<Subject>> = store.Table(),

  pub leave: store.Table<Text, Leave> = store.Table(),  // by account id

  // What each person would have been emailed while they were away, by their id and the topic's.
  pub held_notices: store.Table<(Text, Text), List<Reason>> = store.Table(),

  // When each person's next catch-up is due, by their id.
  pub returns: store.Table<Text, Moment, store.InMemory, ReturnIndexes> = store.Table(),
}

pub State is store.Tables

pub fn State.name_of(self, person: Str) -> Text { @colleagues.get(person)?.name else "" }

pub fn State.is_on_team(self, person: Str) -> Bool { @colleagues.get(person)?.has_left == false }

pub fn State.takes_mail(self, person: Str) -> Bool {
  @colleagues.get(person) is some(colleague) and colleague.wants_mail and not colleague.has_left
}

pub fn State.leave_of(self, person: Str) -> Leave { @leave.get(person) else Leave() }

pub fn State.is_away(self, person: Str, now: Moment) -> Bool {
  @is_on_team(person) and @leave_of(person).covers(time.date(now))
}

// This is all that others are told of someone's leave.
pub fn State.away_until(self, person: Str, now: Moment) -> time.Date? {
  if @is_away(person, now) { @leave_of(person).end_of_run(time.date(now)) } else { none }
}

pub const database = saved_state.Database<State>.new()

// Users sign in with an email address that they've shown is theirs. Their session is in a cookie.
pub const store_options: saved_state.Options = saved_state.Options {
  members: members.Options {
    token_transport: :cookie,
    names: :confirmed_emails,
    // So that an admin who leaves can be removed by another.
    top_role: Role.admin.rank(),
  },
}

pub State is saved_state.Stored {
  keeps_members = true
  keeps_jobs = true
  staff_role = Role.coordinator.rank()  // The lowest rank for an export that takes `Staff`.

  // This runs after every change, whichever mutation, job or sign-up made it. If a rule is broken,
  // nothing is saved.
  fn rules(before: State, after: State, edit tx: saved_state.Tx) {
    State { colleagues, topics, subjects, posts, replaced, leave, held_notices: _, returns: _ } =
      after
    user = copy tx.user_id

    only_own_details = colleagues.all_changes(before.colleagues, (id, _, _) => id == user)
    tx.guard_rule(
      "only a coordinator can change someone else's details",
      only_own_details or tx.role >= Role.coordinator.rank(),
    )

    // This isn't an invariant, since a store that already has such a pair has to start.
    names_differ = colleagues.all_changes(before.colleagues, (id, old_details, new_details) => {
      details = new_details else return true
      had_it = old_details is some(was) and was.name == details.name and not was.has_left
      details.has_left or had_it or not team.is_name_taken(after, id, details.name)
    })

    tx.guard_rule("nobody is given a current colleague's name", names_differ)

    only_own_leave = leave.all_changes(before.leave, (id, _, _) => id == user)
    kept_leave = tx.keeps_rule("nobody can say when someone else is away", only_own_leave)
    proved require kept_leave

    edited_by_owner =
      subjects.all_changes(before.subjects, (id, _, _) => topics.get(id)?.owner == user)
    kept_subjects = tx.keeps_rule("only its owner can say what a topic is about", edited_by_owner)
    proved require kept_subjects

    in_own_name = topics.all_changes(before.topics, (_, old_topic, new_topic) => {
      topic = new_topic else return true
      topic_rules.adds_only_own_entries(old_topic?.entries.size else 0, topic, user)
    })

    kept_names = tx.keeps_rule("nobody can post in someone else's name", in_own_name)
    proved require kept_names

    only_added_to = all_edits(before, after, (was, now) => topic_rules.keeps_the_record(was, now))
    kept_entries = tx.keeps_rule("a topic's entries are only ever added to", only_added_to)
    proved require kept_entries

    written_once = posts.all_changes(before.posts, (key, old_words, _) => {
      (id, position) = key
      old_words is none and before.entry_count(id) <= position < after.entry_count(id)
    })

    kept_words = tx.keeps_rule("words are saved with their entry, and never change", written_once)
    proved require kept_words

    by_owner = all_edits(before, after, (was, now) => topic_rules.closes_by_owner(was, now, user))
    kept_closing = tx.keeps_rule("only its owner can close a topic", by_owner)
    proved require kept_closing

    only_without_the_away = topics.all_changes(before.topics, (_, old_topic, new_topic) => {
      topic = new_topic else return true
      topic_rules.goes_ahead_fairly(before, old_topic, topic, user, tx.now)
    })

    kept_going_ahead = tx.keeps_rule(
      "only its owner decides a topic provisionally, when all it awaits are away",
      only_without_the_away,
    )
    proved require kept_going_ahead

    all_stay =
      all_edits(before, after, (was, now) => topic_rules.silences_nobody(before, was, now, user))
    kept_people =
      tx.keeps_rule("after a recap, no colleague is taken off a topic by another", all_stay)
    proved require kept_people

    all_are_back = colleagues.all_changes(before.colleagues, (id, _, _) => {
      not topic_rules.comes_back(before, after, id)
        or topics.all().values().all(topic => not topic.keeps_a_seat_for(id))
    })

    tx.guard_rule("whoever comes back to the team is put back on their topics", all_are_back)

    turns_taken = all_edits(before, after, (was, now) => topic_rules.skips_no_turn(was, now, user))
    kept_stepping_off = tx.keeps_rule("nobody steps off a topic while it's their turn", turns_taken)
    proved require kept_stepping_off

    is_fair = all_edits(
      before,
      after,
      (was, now) => topic_rules.changes_hands_fairly(before, was, now, user),
    )
    kept_owners =
      tx.keeps_rule("a topic is only taken from an owner who has left, by someone on it", is_fair)
    proved require kept_owners

    is_hidden = all_edits(
      before,
      after,
      (was, now) => topic_rules.stays_private(before, after, was, now, user),
    )
    kept_privacy =
      tx.keeps_rule("a private topic stays so, and only its owner adds new people", is_hidden)
    proved require kept_privacy

    ticks_inside = topics.all_changes(before.topics, (_, old_topic, new_topic) => {
      topic = new_topic else return true
      topic_rules.ticks_no_outsider(old_topic?.entries.size else 0, topic)
    })

    kept_ticks = tx.keeps_rule("no outsider is ticked in a private topic", ticks_inside)
    proved require kept_ticks

    is_shown = all_edits(before, after, (was, now) => topic_rules.agrees_with_history(was, now))
    kept_history =
      tx.keeps_rule("a topic's owner, people and closed state follow its history", is_shown)
    proved require kept_history

    rewording_shown = subjects.all_changes(before.subjects, (id, old_subject, _) => {
      topic = topics.get(id) else return false
      old_subject is none
        or topic_rules.adds_rewording(before.topics.get(id)?.entries.size else 0, topic)
    })

    kept_rewording = tx.keeps_rule("rewording a topic shows in its history", rewording_shown)
    proved require kept_rewording

    none_lost = subjects.all_changes(before.subjects, (id, old_subject, _) => {
      old_subject is none or topic_rules.keeps_replaced_wording(before, after, id)
    })

    kept_wordings = tx.keeps_rule("an edit is saved with the wording that it replaced", none_lost)
    proved require kept_wordings

    none_made_up = replaced.all_changes(before.replaced, (key, old_wording, wording) => {
      (id, position) = key
      old_wording is none
        and before.entry_count(id) <= position < after.entry_count(id)
        and wording == before.subjects.get(id)
    })

    kept_earlier =
      tx.keeps_rule("an earlier wording is one that the topic had, and never changes", none_made_up)
    proved require kept_earlier
  }

  // A new release also tests this on all the topics that it starts with.
  fn invariants(before: State, after: State, edit checks: saved_state.Checks) {
    all_heard = after.topics.all_changes(before.topics, (_, _, new_topic) => {
      topic = new_topic else return true
      not topic.is_closed or topic.has_heard_everyone()
    })

    kept_turns = checks.keeps_rule("a closed topic has heard everyone it concerns", all_heard)
    proved require kept_turns

    // A proof starts from any rows at all, so this lets off a topic that was already without its
    // owner. There's never such a topic, since at a start every one counts as new.
    has_owner = after.topics.all_changes(before.topics, (_, old_topic, new_topic) => {
      topic = new_topic else return true
      topic.concerns(topic.owner) or (old_topic is some(was) and not was.concerns(was.owner))
    })

    kept_seat = checks.keeps_rule("a topic concerns its owner", has_owner)
    proved require kept_seat
  }
}

pub fn State.entry_count(self, topic_id: Str) -> Int { @topics.get(topic_id)?.entries.size else 0 }

// Whether no topic has been removed, and `rule` is true of each that has been edited.
inline fn all_edits(before: State, after: State, rule: fn(Topic, Topic) -> Bool) -> Bool {
  after.topics.all_changes(before.topics, (_, old_topic, new_topic) => {
    was = old_topic else return true
    new_topic is some(now) and rule(was, now)
  })
}
