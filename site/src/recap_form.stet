// The dialog in which someone reports a conversation.
import avatar { Avatar }
import locale
import time
import widgets/dialog
import ../../share/place { Place }
import ../../src/recaps { Report }
import ../../src/team { Choice }
import ../../src/thread { Seat, Thread }
import ../../src/words { Words }
import ./layout { DeliberateButton, Field }
import ./people_picker { PeoplePicker }
import ./status_notes { AwayNote, with_away, with_left }
import ./timeline_view { PlaceIcon }

// Someone whom the writer says was there. A tick only counts while they have a box, but a pick
// counts either way, and is shown as a tick if they come onto the topic.
pub type Attendee = ticked(id: Text) | picked(Choice)

fn Attendee.id(self) -> Text {
  match self {
    :ticked(id) => id
    :picked(person) => person.id
  }
}

// What has been entered so far. The day is none until they choose one, and the form shows today.
pub data RecapDraft {
  words: Text = "",
  place: Place = :lunch,
  day: time.Date? = none,
  attendees: List<Attendee>,
}

// Only the writer starts out ticked, so that a slip gives someone a turn and doesn't take one away.
pub fn RecapDraft.new(writer: Str) -> RecapDraft { RecapDraft { attendees: [:ticked(writer)] } }

fn RecapDraft.was_there(self, person: Str) -> Bool { @attendees.any(it => it.id() == person) }

fn RecapDraft.remove(edit self, person: Str) { @attendees.retain(it => it.id() != person) }

// This replaces whatever the writer had said of them.
fn RecapDraft.add(edit self, attendee: Attendee) {
  @remove(attendee.id())
  @attendees.push(attendee)
}

fn RecapDraft.tick(edit self, person: Str, is_ticked: Bool) {
  if is_ticked { @add(:ticked(person)) } else { @remove(person) }
}

// The caller keeps `draft`, so that the writer can close this to reread the topic.
pub view RecapDialog(topic: Thread, edit draft: RecapDraft, on.close) {
  var first_day = @draft.day else locale.local_date(Clock.now()) else time.date(Clock.now())

  fn send(words: Words, day: time.Date, place: Place, ticked: List<Text>, others: List<Text>) {
    await Server.recaps.post(topic.id, Report { words, day, place, ticked: ticked + others })
  }

  <dialog.AlertDialog aria-label="Recap" class="roomy" on.close={on.close()}>
    <form
      on.submit={
        // allow(unchecked-edit): This only adds a recap, and suggests today's date.
        await send(form)
        @draft = RecapDraft(topic.reader)
        on.close()
      }
    >
      <h2>"Report a conversation"</h2>
      <div>
        <label>
          "What was said?"
          <textarea
            name="words"
            value={edit @draft.words}
            rows="4"
            required
            autofocus
            placeholder="Write it for someone who wasn't there."
          ></textarea>
        </label>
      </div>
      <PlaceChoices chosen={edit @draft.place}/>
      <Field
        label="When?"
        name="day"
        type="date"
        value="{@first_day}"
        on.change={@draft.day = time.Date.parse(value)}
        required
      />
      <Ticks topic={topic} draft={edit @draft}/>
      if not topic.is_private { <Others topic={topic} draft={edit @draft}/> }
      <footer>
        <button type="button" on.click={on.close()}>"Cancel"</button>
        <DeliberateButton>"Post the recap"</DeliberateButton>
      </footer>
    </form>
  </dialog.AlertDialog>
}

view PlaceChoices(edit chosen: Place) {
  <fieldset class="places">
    <legend>"Where?"</legend>
    for place in Place.all {
      <label>
        <input
          class="sr-only"
          type="radio"
          name="place"
          value={place.name}
          checked={place == @chosen}
          on.change={@chosen = place}
        />
        <PlaceIcon place={place}/>
        {place.label}
      </label>
    }
  </fieldset>
}

fn name_of(seat: Seat) -> Text { with_left(seat.person.name, seat.person.has_left) }

view Ticks(topic: Thread, edit draft: RecapDraft) {
  live absent = topic.seats.filter(seat => not @draft.was_there(seat.person.id))

  <fieldset name="ticked" class="ticks">
    <legend>"Who was there?"</legend>
    for seat in topic.seats key seat.person.id {
      <label>
        <input
          type="checkbox"
          name="ticked"
          aria-label="{with_away(name_of(seat), seat.away_until)} was there"
          value={seat.person.id}
          checked={@draft.was_there(seat.person.id)}
          on.change={@draft.tick(seat.person.id, checked)}
        />
        <span class="person">
          <Avatar name={seat.person.name} aria-hidden="true"/>
          <span class="who">{name_of(seat)}<AwayNote away_until={seat.away_until}/></span>
        </span>
      </label>
    }
    <small class="asked muted" role="status">
      if @absent.is_empty() {
        "Everyone was there, so nobody will be asked to respond."
      } else {
        "{locale.list(@absent.map(name_of))} will be asked to respond."
      }
    </small>
  </fieldset>
}

// Those who were there, but have no box.
view Others(topic: Thread, edit draft: RecapDraft) {
  live with_box = topic.seats.map(seat => seat.person.id)
  live picked = @draft.attendees.filter_map(attendee => match attendee {
    :picked(person) if not @with_box.has(person.id) => some(person)
    else => none
  })

  fn choose(others: List<Choice>) {
    for person in copy @picked { @draft.remove(person.id) }
    for person in others { @draft.add(:picked(person)) }
  }

  <PeoplePicker
    name="others"
    label="Was anyone else there?"
    leave_out={@with_box}
    chosen={@picked}
    on.change={choose(value)}
  />
}
