// Where someone adds, changes and removes their own spells of leave.
import calls
import editing { Draft }
import locale
import widgets/dialog
import ../../src/leave
import ../../src/spells { Days, Spell }
import ./layout { Field }

pub view LeaveCard(spells: [Spell]) {
  <div class="card stack">
    <hgroup>
      <h2>"Your leave"</h2>
      <p>
        "While you're away, colleagues see until when, and your topics still wait for your turn. You get no emails about them until you're back, and then one that catches you up. Days go by UTC."
      </p>
    </hgroup>
    if spells.is_empty() {
      <p class="muted">"You haven't entered any leave."</p>
    } else {
      <ul class="list">
        for spell in spells { <SpellRow spell={spell}/> }
      </ul>
    }
    <form
      on.submit={
        await Server.leave.add(form)
        form.reset()
      }
    >
      <div class="days">
        <Field label="First day" name="first" type="date" required/>
        <Field label="Last day" name="last" type="date" required/>
      </div>
      <button>"Add leave"</button>
    </form>
  </div>
}

fn describe(days: Days) -> Text {
  if days.first == days.last { return locale.date(days.first) }
  "{locale.date(days.first)} to {locale.date(days.last)}"
}

view SpellRow(spell: Spell) {
  live decision = calls.deciding_on(spell)
  live dates = describe(spell.days)
  var is_changing = false

  <li>
    <div class="spell">{@dates}</div>
    <button class="ghost small" aria-label="Change {@dates}" on.click={@is_changing = true}>
      "Change"
    </button>
    <button
      class="ghost small"
      aria-label="Remove {@dates}"
      on.click={
        if await dialog.confirm(
          "Remove this leave?",
          detail: @dates,
          accept: "Remove it",
          is_destructive: true,
        ) {
          await Server.leave.remove(@decision.seen)
        }
      }
    >
      "Remove"
    </button>
    if @is_changing {
      <ChangeDialog spell={spell} on.close={@is_changing = false}/>
    }
  </li>
}

view ChangeDialog(spell: Spell, on.close) {
  var draft = Draft.of(spell.days)

  <dialog.AlertDialog aria-label="Days of leave" on.close={on.close()}>
    <form
      edits={edit @draft}
      key={spell.id}
      on.submit={
        await Server.leave.change(spell.id, form)
        on.close()
      }
    >
      <h2>"Change this leave"</h2>
      <div class="days">
        <Field label="From" type="date" value={edit @draft.first} required/>
        <Field label="Through" type="date" value={edit @draft.last} required/>
      </div>
      <footer>
        <button type="button" on.click={on.close()}>"Cancel"</button>
        <button class="primary">"Save leave"</button>
      </footer>
    </form>
  </dialog.AlertDialog>
}
