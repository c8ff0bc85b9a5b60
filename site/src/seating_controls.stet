// The buttons that change who a topic concerns, and who owns it.
import icons { Icon }
import router
import widgets/dialog
import widgets/menus
import ../../src/seating
import ../../src/team { Choice, Teammate }
import ../../src/thread { Thread }
import ./people_picker { PeoplePicker }

pub view SeatingButtons(topic: Thread) {
  var is_adding = false

  if topic.allowed.has(:manage) {
    <button on.click={@is_adding = true}><Icon name={icons.user_plus}/>"Add people"</button>
  }
  if topic.allowed.has(:join) {
    <button class="primary" on.click={await Server.seating.join(topic.id)}>
      "This concerns me too"
    </button>
  }
  if topic.allowed.has(:take_over) {
    <button on.click={await Server.seating.take_over(topic.id)}>
      if topic.is_closed { "Take over and reopen" } else { "Take over as owner" }
    </button>
  }
  if topic.allowed.has(:step_off) {
    <button class="ghost" on.click={step_off(topic.id)}>"This doesn't concern me"</button>
  }
  if @is_adding { <AddDialog topic={topic} on.close={@is_adding = false}/> }
}

action step_off(id: Text) {
  skip if running

  if await dialog.confirm(
    "Step off this topic?",
    detail: "It will no longer wait for you.",
    accept: "Step off",
  ) {
    await Server.seating.step_off(id)
    router.push("/")
  }
}

view AddDialog(topic: Thread, on.close) {
  var colleagues: List<Choice> = []

  <dialog.Dialog aria-label="People to add" on.close={on.close()}>
    <form
      on.submit={
        // allow(unchecked-edit): This only adds people.
        await Server.seating.add(topic.id, form)
        on.close()
      }
    >
      <h2>"Who else does it concern?"</h2>
      <PeoplePicker
        name="colleagues"
        label="Colleagues"
        leave_out={topic.seats.map(seat => seat.person.id)}
        chosen={@colleagues}
        on.change={@colleagues = value}
      />
      <p class="muted">
        "They'll be asked to respond to any recap they missed. Once there's a recap, only they can take themselves off."
      </p>
      <footer>
        <button type="button" on.click={on.close()}>"Cancel"</button>
        <button class="primary">"Add them"</button>
      </footer>
    </form>
  </dialog.Dialog>
}

// What the owner may do about one person.
pub view SeatMenu(topic: Thread, person: Teammate) {
  live may_remove = topic.removable.has(person.id)
  live may_hand_over = topic.possible_owners.has(person.id)

  if @may_remove or @may_hand_over {
    <menus.Menu class="ghost icon small" aria-label="Options for {person.name}">
      view label() { <Icon name={icons.ellipsis}/> }
      if @may_hand_over {
        <menus.MenuItem on.click={hand_over(topic.id, person)}>
          "Make them the owner"
        </menus.MenuItem>
      }
      if @may_remove {
        <menus.MenuItem on.click={Server.seating.remove(topic.id, person.id)}>
          "Take them off this topic"
        </menus.MenuItem>
      }
    </menus.Menu>
  }
}

action hand_over(id: Text, person: Teammate) {
  skip if running

  if await dialog.confirm(
    "Hand this topic to {person.name}?",
    detail: "Only they will be able to close it.",
    accept: "Hand it over",
  ) {
    await Server.seating.hand_over(id, person.id)
  }
}
