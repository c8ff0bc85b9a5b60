// The conversations behind one of the grid's figures, in a dialog over the grid.
import icons { Icon }
import locale
import router
import extra/data_table
import extra/data_table/pagination { Pagination }
import widgets/dialog
import ../../src/absences { Figure }
import ../../src/grid { Period }
import ../../src/misses { Line, Misses }
import ./grid_screen { GridLayout, grid_address, period_label, sentence }

view MissesScreen(
  person: Text,
  colleague: Text? = none,
  period: Period = :quarter,
  edit page: Int = 1,
) at "/grid/{person}" in GridLayout {
  live found = await Server.misses.list(Figure { person, colleague }, period, @page)
  live heading = if @found is some(it) {
    sentence(it.person, it.colleague, it.tally)
  } else {
    "That figure isn't in the grid"
  }

  fn leave() { router.return_to(grid_address(period)) }

  <title>{@heading}</title>
  <dialog.Dialog class="misses" aria-label={@heading} on.close={leave()}>
    <header>
      <hgroup><h2>{@heading}</h2><p>{period_label(period)}</p></hgroup>
      <button class="ghost icon" aria-label="Back to the grid" on.click={leave()}>
        <Icon name={icons.x}/>
      </button>
    </header>
    if @found is some(list) {
      if list.unlisted > 0 { <p class="unlisted muted">{unlisted_text(list)}</p> }
      // With the key, each page is scrolled to its top.
      if not list.lines.is_empty() { <Lines key={list.page} lines={list.lines}/> }
      if list.page_count > 1 {
        <Pagination page={list.page} page_count={list.page_count} on.change={@page = value}/>
      }
    }
  </dialog.Dialog>
}

fn unlisted_text(list: Misses) -> Text {
  if list.unlisted == 1 {
    return "1 that they missed isn't listed, since it's in a private topic that you aren't on."
  }

  "{list.unlisted} that they missed aren't listed, since they're in private topics that you aren't on."
}

view Lines(lines: List<Line>) {
  live columns: List<data_table.Column> = [
    data_table.column("day", "Day", sortable: false),
    data_table.column("place", "Place", sortable: false),
    data_table.column("title", "Topic", sortable: false),
    data_table.column("present", "There", sortable: false, has_data: false),
  ]
  live table = data_table.table(lines, line => "{line.topic_id}/{line.position}", @columns)

  <data_table.Table table={@table} label="Missed conversations" class="lines">
    view cell(line, field) {
      match field {
        "day" => <span class="day">{locale.date(line.day, :full)}</span>
        "place" => "{line.place.label}"
        "title" => <a class="topic" href="/topics/{line.topic_id}">{line.title}</a>
        _ if line.present.is_empty() => <span class="muted">"Nobody"</span>
        else => <span class="present">{locale.list(line.present)}</span>
      }
    }
  </data_table.Table>
}
