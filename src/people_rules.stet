// What `State.rules` asks of a change to colleagues' details and leave.
import ./roles { Role }
import ./state { State }
import ./team

pub fn changes_own_details(before: State, after: State, user: Str, rank: Int) -> Bool {
  after.colleagues.all_changes(before.colleagues, (id, _, _) => id == user)
    or rank >= Role.coordinator.rank()
}

pub fn changes_own_leave(before: State, after: State, user: Str) -> Bool {
  after.leave.all_changes(before.leave, (id, _, _) => id == user)
}

// This isn't an invariant, since a store that already has such a pair has to start.
pub fn takes_no_name(before: State, after: State) -> Bool {
  after.colleagues.all_changes(before.colleagues, (id, old_details, new_details) => {
    details = new_details else return true
    had_it = old_details is some(was) and was.name == details.name and not was.has_left
    details.has_left or had_it or not team.is_name_taken(after, id, details.name)
  })
}

pub fn puts_returners_back(before: State, after: State) -> Bool {
  after.colleagues.all_changes(before.colleagues, (id, _, _) => {
    not comes_back(before, after, id)
      or after.topics.all().values().all(topic => not topic.keeps_a_seat_for(id))
  })
}

pub fn comes_back(before: State, after: State, person: Str) -> Bool {
  before.colleagues.get(person)?.has_left == true and after.is_on_team(person)
}
