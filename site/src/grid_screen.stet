// The coordinator's grid. For anyone else the query is refused, and they get the error page.
import router
import extra/data_table
import widgets/tabs
import ../../src/absences { Figure, Tally }
import ../../src/grid { Gap, Grid, Period, Row }
import ./layout { Shell }

pub table period_label(period: Period) -> Str {
  :month    => "30 days"
  :quarter  => "90 days"
  :all_time => "All time"
}

view GridScreen() at "/grid" in GridLayout {}

// The grid is a layout, so that it stays as it is while a figure's list is open over it.
pub view GridLayout(period: Period = :quarter, children: view()) at "/grid" in Shell {
  live counts = await Server.grid.get(period)

  <title>"Who's missing"</title>
  <main class="flow">
    <hgroup>
      <h1>"Who's missing from whose conversations"</h1>
      <p>"These are the recaps that concerned each person, with wrong ticks corrected."</p>
    </hgroup>
    <tabs.Tabs
      id="periods"
      aria-label="Period"
      items={Period.all}
      selected={period}
      on.select={router.replace(grid_address(value))}
    >
      view label(tab) { {period_label(tab)} }
    </tabs.Tabs>
    <tabs.Panel id="periods" class="stack report">
      if @counts.conversations == 0 {
        <p class="empty">"No conversation in this period has been reported."</p>
      } else {
        <dl class="stats">
          <div><dt>"Conversations"</dt><dd>"{@counts.conversations}"</dd></div>
          <div><dt>"With someone missing"</dt><dd>"{@counts.with_someone_missing}"</dd></div>
          <div><dt>"Wrong ticks corrected"</dt><dd>"{@counts.corrected_ticks}"</dd></div>
        </dl>
        <Gaps gaps={@counts.widest_gaps} period={period}/>
        <HeatTable counts={@counts} period={period}/>
      }
    </tabs.Panel>
  </main>
  children()
}

// A figure in words. A person's total has nobody `present`.
pub fn sentence(absent: Str, present: Str?, tally: Tally) -> Text {
  total =
    "{absent} missed {tally.missed} of {tally.out_of.with_noun("conversation", "conversations")}"
  if present is some(name) { "{total} with {name}" } else { total }
}

pub fn grid_address(period: Period) -> Href {
  if period is :quarter { "/grid" } else { "/grid?period={period.name}" }
}

fn list_address(figure: Figure, period: Period) -> Href {
  if figure.colleague is some(colleague) {
    "/grid/{figure.person}?colleague={colleague}&period={period.name}"
  } else {
    "/grid/{figure.person}?period={period.name}"
  }
}

view Gaps(gaps: [Gap], period: Period) {
  if gaps.is_empty() { return }

  <div class="stack">
    <h2>"The widest gaps"</h2>
    <ol class="gaps">
      for i, gap in gaps key i {
        <li>
          <a href={list_address(gap.figure, period)}>
            {sentence(gap.absent, gap.present, gap.tally)}
          </a>
        </li>
      }
    </ol>
  </div>
}

view HeatTable(counts: Grid, period: Period) {
  live own_columns: List<data_table.Column> = [
    data_table.column("name", "Colleague"),
    data_table.column("total.missed", "Missed"),
  ]
  live columns = @own_columns
    + counts.columns.map(person => data_table.column(person.id, person.name, has_data: false))
  live table = data_table.table(counts.rows, row => row.id, @columns, default_sort: "-total.missed")
  live most = counts.widest_gaps.first()?.tally.missed else 1

  <div class="stack">
    <hgroup>
      <h2>"The grid"</h2>
      <p>
        "Rows are who was missing, and columns are who was there. 3/4 means that they missed three of the four conversations with that colleague which concerned them. What they missed during their leave isn't counted. Choose a figure to see the conversations that they missed."
      </p>
    </hgroup>
    <data_table.Table table={@table} label="Absences" cards={false} class="pin-first heat">
      view cell(row, field) {
        if counts.columns.find_where(person => person.id == field) is some(i) {
          tally = row.cells.get(i) else Tally {}
          <HeatCell
            tally={tally}
            most={@most}
            tip={sentence(row.name, counts.columns[i].name, tally)}
            list={list_address(Figure { person: row.id, colleague: field }, period)}
          />
        } else if field == "name" {
          <strong class="who">{row.name}</strong>
        } else {
          <Total row={row} list={list_address(Figure { person: row.id }, period)}/>
          if row.in_leave > 0 {
            <small class="in-leave">"{row.in_leave} in their leave"</small>
          }
        }
      }
    </data_table.Table>
    <data_table.Footer table={@table}/>
  </div>
}

view Total(row: Row, list: Href) {
  live text = "{row.total.missed} of {row.total.out_of}"

  if row.total.missed == 0 {
    <span class="total">{@text}</span>
  } else {
    <a class="total" href={list} aria-label={sentence(row.name, none, row.total)}>{@text}</a>
  }
}

// The shade goes by the count and not the share, so that one miss out of one doesn't stand out.
view HeatCell(tally: Tally, most: Int, tip: Str, list: Href) {
  live text = "{tally.missed}/{tally.out_of}"

  if tally.out_of == 0 {
    <span class="tile muted">"–"</span>
  } else if tally.missed == 0 {
    <span class="tile shade-0" data-tip={tip}>{@text}</span>
  } else {
    <a
      class="tile shade-{(tally.missed * 4).ceil_div(most)}"
      href={list}
      aria-label={tip}
      data-tip={tip}
    >
      {@text}
    </a>
  }
}
