// A field for choosing colleagues by typing their names. A form reads it as a list of their ids,
// and isn't sent while it has a name that's typed but not picked.
import text_search
import widgets/combobox { Option }
import ../../src/team { Choice }
import ./status_notes { with_away, with_left }

pub view PeoplePicker(
  name: HtmlName,
  label: Str,
  leave_out: [Text],
  chosen: [Choice],
  on.change: List<Choice>,
) {
  live everyone = Server.team.everyone()
  var typed = ""
  live options = @everyone.map(people => {
    people
      .filter(person => not leave_out.has(person.id) and text_search.contains(person.name, @typed))
      .map(option_for)
  })

  // Each is shown as they are now, which may not be as they were when they were picked.
  live chips = chosen.map(picked => {
    people = @everyone else return option_for(picked)
    current = people.first_where(person => person.id == picked.id)
      else return Option { value: picked.id, label: with_left(picked.name, true) }
    option_for(current)
  })

  fn choose(picks: List<Option>) {
    known = (@everyone else []) + chosen
    on.change(picks.map(pick => {
      known.first_where(person => person.id == pick.value) else panic("it was offered or chosen")
    }))
  }

  // With the name, the form's messages about this field are shown here.
  <fieldset class="picker" name={name}>
    <label for={name}>{label}</label>
    <combobox.MultiSelect
      id={name}
      name={name}
      placeholder="Type a name"
      no_options="Nobody else has that name."
      chosen={@chips}
      options={@options}
      on.search={@typed = value}
      on.change={choose(value)}
    />
    if not @typed.is_blank() {
      <input type="hidden" name={name} form-problem="Pick the name from the list, or clear it."/>
    }
  </fieldset>
}

fn option_for(person: Choice) -> Option {
  Option { value: person.id, label: with_away(person.name, person.away_until) }
}
