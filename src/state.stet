// What the server saves, and the rules that it follows. Rows are held in memory, and each change is
// synced to a log on disk before the reply is sent.
import time
import server/members
import server/private_rows { Private }
import server/saved_state
import server/store
import ./catch_ups { ReturnIndexes }
import ./colleague { Colleague }
import ./history_rules
import ./notices { Reason }
import ./people_rules
import ./record_rules
import ./roles { Role }
import ./spells { Leave }
import ./topic { Entry, Topic }
import ./topic_rules
import ./words { Subject }

pub type State {
  pub colleagues: store.Table<Text, Colleague> = store.Table(),  // by account id
  pub topics: store.Table<Text, Topic> = store.Table(),          // by id

  // By topic id, which is also each row's owner. Only access.stet can look inside one.
  pub subjects: store.Table<Text, Private<Subject>> = store.Table(),

  // The words of each recap, reply and decision, by topic id and the entry's position. These belong
  // to their topic too.
  pub posts: store.Table<(Text, Int), Private<Text>> = store.Table(),

  // What each rewording replaced, keyed and owned as posts are. The earliest releases didn't keep
  // it.
  pub replaced: store.Table<(Text, Int), Private<Subject>> = store.Table(),

  pub leave: store.Table<Text, Leave> = store.Table(),  // by account id

  // What each person would have been emailed while they were away, by their id and the topic's.
  pub held_notices: store.Table<(Text, Text), List<Reason>> = store.Table(),

  // When each person's next catch-up is due, by their id.
  pub returns: store.Table<Text, Moment, store.InMemory, ReturnIndexes> = store.Table(),
}

pub State is store.Tables

pub fn State.name_of(self, person: Str) -> Text { @colleagues.get(person)?.name else "" }

pub fn State.is_on_team(self, person: Str) -> Bool { @colleagues.get(person)?.has_left == false }

pub fn State.takes_mail(self, person: Str) -> Bool {
  @colleagues.get(person) is some(colleague) and colleague.wants_mail and not colleague.has_left
}

pub fn State.leave_of(self, person: Str) -> Leave { @leave.get(person) else Leave() }

pub fn State.is_away(self, person: Str, now: Moment) -> Bool {
  @is_on_team(person) and @leave_of(person).covers(time.date(now))
}

// This is all that others are told of someone's leave.
pub fn State.away_until(self, person: Str, now: Moment) -> time.Date? {
  if @is_away(person, now) { @leave_of(person).end_of_run(time.date(now)) } else { none }
}

pub const database = saved_state.Database<State>.new()

// Users sign in with an email address that they've shown is theirs. Their session is in a cookie.
pub const store_options: saved_state.Options = saved_state.Options {
  members: members.Options {
    token_transport: :cookie,
    names: :confirmed_emails,
    // So that an admin who leaves can be removed by another.
    top_role: Role.admin.rank(),
  },
}

pub State is saved_state.Stored {
  keeps_members = true
  keeps_jobs = true
  staff_role = Role.coordinator.rank()  // The lowest rank for an export that takes `Staff`.

  // This runs after every change, whichever mutation, job or sign-up made it. If a rule is broken,
  // nothing is saved. A `keeps_rule` is also proved of every change, by its `proved require`, which
  // wouldn't work in a helper. So this lists all the rules, and the *_rules.stet files define them.
  fn rules(before: State, after: State, edit tx: saved_state.Tx) {
    // A new table won't compile until it's listed here, so decide what its rules are.
    State {
      colleagues: _,
      topics: _,
      subjects: _,
      posts: _,
      replaced: _,
      leave: _,
      held_notices: _,
      returns: _,
    } = after

    user = copy tx.user_id

    // ## Colleagues' details and leave

    is_allowed = people_rules.changes_own_details(before, after, user, tx.role)
    kept_details = tx.keeps_rule("only a coordinator can change someone else's details", is_allowed)
    proved require kept_details

    is_own_leave = people_rules.changes_own_leave(before, after, user)
    kept_leave = tx.keeps_rule("nobody can say when someone else is away", is_own_leave)
    proved require kept_leave

    // This is only guarded. A name is compared with the whole team's before it's tidied and saved,
    // and the prover can't tell that it's still free afterward.
    names_differ = people_rules.takes_no_name(before, after)
    tx.guard_rule("nobody is given a current colleague's name", names_differ)

    // So is this. Only the accounts library knows that an invitation never reuses a leaver's id,
    // which would bring them back. Enabling has its own claim, in `people.set_disabled`.
    all_are_back = people_rules.puts_returners_back(before, after)
    tx.guard_rule("whoever comes back to the team is put back on their topics", all_are_back)

    // ## What's posted

    in_own_name = record_rules.posts_in_own_name(before, after, user)
    kept_names = tx.keeps_rule("nobody can post in someone else's name", in_own_name)
    proved require kept_names

    only_added_to = record_rules.keeps_entries(before, after)
    kept_entries = tx.keeps_rule("a topic's entries are only ever added to", only_added_to)
    proved require kept_entries

    written_once = record_rules.writes_words_once(before, after)
    kept_words = tx.keeps_rule("words are saved with their entry, and never change", written_once)
    proved require kept_words

    // ## What only a topic's owner decides

    edited_by_owner = topic_rules.rewords_as_owner(before, after, user)
    kept_subjects = tx.keeps_rule("only its owner can say what a topic is about", edited_by_owner)
    proved require kept_subjects

    closed_by_owner = topic_rules.closes_as_owner(before, after, user)
    kept_closing = tx.keeps_rule("only its owner can close a topic", closed_by_owner)
    proved require kept_closing

    kept_going_ahead = tx.keeps_rule(
      "only its owner decides a topic provisionally, when all it awaits are away",
      topic_rules.goes_ahead_fairly(before, after, user, tx.now),
    )
    proved require kept_going_ahead

    // ## Who is on a topic, and who owns it

    all_stay = topic_rules.silences_nobody(before, after, user)
    kept_people =
      tx.keeps_rule("after a recap, no colleague is taken off a topic by another", all_stay)
    proved require kept_people

    turns_taken = topic_rules.skips_no_turn(before, after, user)
    kept_stepping_off = tx.keeps_rule("nobody steps off a topic while it's their turn", turns_taken)
    proved require kept_stepping_off

    is_fair = topic_rules.changes_hands_fairly(before, after, user)
    kept_owners =
      tx.keeps_rule("a topic is only taken from an owner who has left, by someone on it", is_fair)
    proved require kept_owners

    is_hidden = topic_rules.stays_private(before, after, user)
    kept_privacy =
      tx.keeps_rule("a private topic stays so, and only its owner adds new people", is_hidden)
    proved require kept_privacy

    ticks_inside = topic_rules.ticks_no_outsider(before, after)
    kept_ticks = tx.keeps_rule("no outsider is ticked in a private topic", ticks_inside)
    proved require kept_ticks

    // ## What its history tells

    is_shown = history_rules.tells_each_change(before, after)
    kept_history =
      tx.keeps_rule("a topic's owner, people and closed state follow its history", is_shown)
    proved require kept_history

    none_lost = history_rules.loses_no_wording(before, after)
    kept_wordings =
      tx.keeps_rule("a rewording is in the history, with the wording that it replaced", none_lost)
    proved require kept_wordings

    none_made_up = history_rules.makes_up_no_wording(before, after)
    kept_earlier =
      tx.keeps_rule("an earlier wording is one that the topic had, and never changes", none_made_up)
    proved require kept_earlier
  }

  // A new release also tests this on all the topics that it starts with.
  fn invariants(before: State, after: State, edit checks: saved_state.Checks) {
    all_heard = after.topics.all_changes(before.topics, (_, _, new_topic) => {
      topic = new_topic else return true
      not topic.is_closed or topic.has_heard_everyone()
    })

    kept_turns = checks.keeps_rule("a closed topic has heard everyone it concerns", all_heard)
    proved require kept_turns

    // A proof starts from any rows at all, so this lets off a topic that was already without its
    // owner. There's never such a topic, since at a start every one counts as new.
    has_owner = after.topics.all_changes(before.topics, (_, old_topic, new_topic) => {
      topic = new_topic else return true
      topic.concerns(topic.owner) or (old_topic is some(was) and not was.concerns(was.owner))
    })

    kept_seat = checks.keeps_rule("a topic concerns its owner", has_owner)
    proved require kept_seat
  }
}

// The rest of this file is for writing rules.

pub fn State.entry_count(self, topic_id: Str) -> Int { @topics.get(topic_id)?.entries.size else 0 }

// Whether the change from `before` added the topic's entry in that position.
pub fn is_new_entry(before: State, after: State, topic_id: Str, position: Int) -> Bool {
  before.entry_count(topic_id) <= position < after.entry_count(topic_id)
}

// Whether no topic has been removed, and `rule` is true of each that has been edited.
pub inline fn all_edits(before: State, after: State, rule: fn(Topic, Topic) -> Bool) -> Bool {
  after.topics.all_changes(before.topics, (_, old_topic, new_topic) => {
    was = old_topic else return true
    new_topic is some(now) and rule(was, now)
  })
}

// Whether `rule` is true of each topic that's new or edited, as it was and as it is, and of the
// entries that it has gained. One that has lost some is left to the rule against that.
pub inline fn all_news(
  before: State,
  after: State,
  rule: fn(Topic?, Topic, [Entry]) -> Bool,
) -> Bool {
  after.topics.all_changes(before.topics, (_, was, new_topic) => {
    now = new_topic else return true
    known = was?.entries.size else 0
    known > now.entries.size or rule(was, now, now.entries[known..])
  })
}
