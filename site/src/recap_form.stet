// The dialog in which someone reports a conversation.
import avatar { Avatar }
import locale
import time
import widgets/dialog
import ../../share/place { Place }
import ../../src/recaps { Report }
import ../../src/team { Choice }
import ../../src/thread { Seat, Thread }
import ../../src/words { Words }
import ./away { AwayNote, with_away, with_left }
import ./layout { DeliberateButton, Field }
import ./people_picker { PeoplePicker }
import ./timeline_view { PlaceIcon }

// What has been entered so far. The day is none until they choose one, and the form shows today.
pub data RecapDraft {
  words: Text = "",
  place: Place = :lunch,
  day: time.Date? = none,
  ticked: List<Text>,
  picked: List<Choice> = [],  // Any of these who come onto the topic are shown as ticked.
}

// Only the writer starts out ticked, so that a slip gives someone a turn and doesn't take one away.
pub fn RecapDraft.new(writer: Str) -> RecapDraft { RecapDraft { ticked: [writer] } }

fn RecapDraft.was_there(self, person: Str) -> Bool {
  @ticked.has(person) or @picked.any(other => other.id == person)
}

fn RecapDraft.tick(edit self, person: Str, is_ticked: Bool) {
  @ticked.retain(other => other != person)
  @picked.retain(other => other.id != person)
  if is_ticked { @ticked.push(person) }
}

// The caller keeps `draft`, so that the writer can close this to reread the topic.
pub view RecapDialog(topic: Thread, edit draft: RecapDraft, on.close) {
  var first_day = @draft.day else locale.local_date(Clock.now()) else time.date(Clock.now())

  fn send(words: Words, day: time.Date, place: Place, ticked: List<Text>, others: List<Text>) {
    await Server.recaps.post(topic.id, Report { words, day, place, ticked: ticked + others })
  }

  <dialog.AlertDialog aria-label="Recap" class="roomy" on.close={on.close()}>
    <form
      on.submit={
        // allow(unchecked-edit): This only adds a recap, and suggests today's date.
        await send(form)
        @draft = RecapDraft(topic.reader)
        on.close()
      }
    >
      <h2>"Report a conversation"</h2>
      <div>
        <label>
          "What was said?"
          <textarea
            name="words"
            value={edit @draft.words}
            rows="4"
            required
            autofocus
            placeholder="Write it for someone who wasn't there."
          ></textarea>
        </label>
      </div>
      <PlaceChoices chosen={edit @draft.place}/>
      <Field
        label="When?"
        name="day"
        type="date"
        value="{@first_day}"
        on.change={@draft.day = time.Date.parse(value)}
        required
      />
      <Ticks topic={topic} draft={edit @draft}/>
      if not topic.is_private { <Others topic={topic} draft={edit @draft}/> }
      <footer>
        <button type="button" on.click={on.close()}>"Cancel"</button>
        <DeliberateButton>"Post the recap"</DeliberateButton>
      </footer>
    </form>
  </dialog.AlertDialog>
}

view PlaceChoices(edit chosen: Place) {
  <fieldset class="places">
    <legend>"Where?"</legend>
    for place in Place.all {
      <label>
        <input
          class="sr-only"
          type="radio"
          name="place"
          value={place.name}
          checked={place == @chosen}
          on.change={@chosen = place}
        />
        <PlaceIcon place={place}/>
        {place.label}
      </label>
    }
  </fieldset>
}

fn name_of(seat: Seat) -> Text { with_left(seat.person.name, seat.person.has_left) }

view Ticks(topic: Thread, edit draft: RecapDraft) {
  live absent = topic.seats.filter(seat => not @draft.was_there(seat.person.id))

  <fieldset name="ticked" class="ticks">
    <legend>"Who was there?"</legend>
    for seat in topic.seats key seat.person.id {
      <label>
        <input
          type="checkbox"
          name="ticked"
          aria-label="{with_away(name_of(seat), seat.away_until)} was there"
          value={seat.person.id}
          checked={@draft.was_there(seat.person.id)}
          on.change={@draft.tick(seat.person.id, checked)}
        />
        <span class="person">
          <Avatar name={seat.person.name} aria-hidden="true"/>
          <span class="who">{name_of(seat)}<AwayNote away_until={seat.away_until}/></span>
        </span>
      </label>
    }
    <small class="asked muted" role="status">
      if @absent.is_empty() {
        "Everyone was there, so nobody will be asked to respond."
      } else {
        "{locale.list(@absent.map(name_of))} will be asked to respond."
      }
    </small>
  </fieldset>
}

// Those who were there, but have no box.
view Others(topic: Thread, edit draft: RecapDraft) {
  live with_box = topic.seats.map(seat => seat.person.id)

  fn choose(others: List<Choice>) {
    @draft.picked = @draft.picked.filter(person => @with_box.has(person.id)) + others

    // Someone who has come off the topic may still have a tick, which would outlast this choice.
    @draft.ticked.retain(id => not others.any(person => person.id == id))
  }

  <PeoplePicker
    name="others"
    label="Was anyone else there?"
    leave_out={@with_box}
    chosen={@draft.picked.filter(person => not @with_box.has(person.id))}
    on.change={choose(value)}
  />
}
