// A field for choosing colleagues by typing their names. A form reads it as a list of their ids,
// and isn't sent while it has a name that's typed but not picked.
import text_search
import widgets/combobox { Option }
import ../../src/team
import ./away { with_away }

pub view PeoplePicker(
  name: HtmlName,
  label: Str,
  leave_out: [Text],
  chosen: [Option],
  on.change: List<Option>,
) {
  live everyone = Server.team.everyone()
  var typed = ""
  live options = @everyone.map(people => {
    people
      .filter(person => not leave_out.has(person.id) and text_search.contains(person.name, @typed))
      .map(person => Option { value: person.id, label: with_away(person.name, person.away_until) })
  })

  // With the name, the form's messages about this field are shown here.
  <fieldset class="picker" name={name}>
    <label for={name}>{label}</label>
    <combobox.MultiSelect
      id={name}
      name={name}
      placeholder="Type a name"
      no_options="Nobody else has that name."
      chosen={chosen}
      options={@options}
      on.search={@typed = value}
      on.change={on.change(value)}
    />
    if not @typed.is_blank() {
      <input type="hidden" name={name} form-problem="Pick the name from the list, or clear it."/>
    }
  </fieldset>
}
