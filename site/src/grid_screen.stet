// The coordinator's grid. For anyone else the query is refused, and they get the error page.
import extra/data_table
import widgets/tabs
import ../../src/absences { Tally }
import ../../src/grid { Gap, Grid, Period }
import ./layout { Shell }

table period_label(period: Period) -> Str {
  :month    => "30 days"
  :quarter  => "90 days"
  :all_time => "All time"
}

view GridScreen(edit period: Period = :quarter) at "/grid" in Shell {
  live counts = await Server.grid.get(@period)

  <title>"Who's missing"</title>
  <main class="flow">
    <hgroup>
      <h1>"Who's missing from whose conversations"</h1>
      <p>"These are the recaps that concerned each person, with wrong ticks corrected."</p>
    </hgroup>
    <tabs.Tabs
      id="periods"
      aria-label="Period"
      items={Period.all}
      selected={@period}
      on.select={@period = value}
    >
      view label(tab) { {period_label(tab)} }
    </tabs.Tabs>
    <tabs.Panel id="periods" class="stack report">
      if @counts.conversations == 0 {
        <p class="empty">"No conversation in this period has been reported."</p>
      } else {
        <dl class="stats">
          <div><dt>"Conversations"</dt><dd>"{@counts.conversations}"</dd></div>
          <div><dt>"With someone missing"</dt><dd>"{@counts.with_someone_missing}"</dd></div>
          <div><dt>"Wrong ticks corrected"</dt><dd>"{@counts.corrected_ticks}"</dd></div>
        </dl>
        <Gaps gaps={@counts.widest_gaps}/>
        <HeatTable counts={@counts}/>
      }
    </tabs.Panel>
  </main>
}

fn sentence(absent: Str, present: Str, tally: Tally) -> Text {
  "{absent} missed {tally.missed} of {tally.out_of.with_noun("conversation", "conversations")} with {present}"
}

view Gaps(gaps: [Gap]) {
  if gaps.is_empty() { return }

  <div class="stack">
    <h2>"The widest gaps"</h2>
    <ol class="gaps">
      for i, gap in gaps key i { <li>{sentence(gap.absent, gap.present, gap.tally)}</li> }
    </ol>
  </div>
}

view HeatTable(counts: Grid) {
  live own_columns: List<data_table.Column> = [
    data_table.column("name", "Colleague"),
    data_table.column("total.missed", "Missed"),
  ]
  live columns = @own_columns
    + counts.columns.map(person => data_table.column(person.id, person.name, has_data: false))
  live table = data_table.table(counts.rows, row => row.id, @columns, default_sort: "-total.missed")
  live most = counts.widest_gaps.first()?.tally.missed else 1

  <div class="stack">
    <hgroup>
      <h2>"The grid"</h2>
      <p>
        "Rows are who was missing, and columns are who was there. 3/4 means that they missed three of the four conversations with that colleague which concerned them. What they missed during their leave isn't counted."
      </p>
    </hgroup>
    <data_table.Table table={@table} label="Absences" cards={false} class="pin-first heat">
      view cell(row, field) {
        if counts.columns.find_where(person => person.id == field) is some(i) {
          tally = row.cells.get(i) else Tally {}
          <HeatCell
            tally={tally}
            most={@most}
            tip={sentence(row.name, counts.columns[i].name, tally)}
          />
        } else if field == "name" {
          <strong class="who">{row.name}</strong>
        } else {
          <span class="total">"{row.total.missed} of {row.total.out_of}"</span>
          if row.in_leave > 0 {
            <small class="in-leave">"{row.in_leave} in their leave"</small>
          }
        }
      }
    </data_table.Table>
    if counts.rows.size > 25 { <data_table.Footer table={@table}/> }
  </div>
}

// The shade goes by the count and not the share, so that one miss out of one doesn't stand out.
view HeatCell(tally: Tally, most: Int, tip: Str) {
  if tally.out_of == 0 {
    <span class="tile muted">"–"</span>
  } else {
    <span class="tile shade-{(tally.missed * 4).ceil_div(most)}" data-tip={tip}>
      "{tally.missed}/{tally.out_of}"
    </span>
  }
}
