// The first screen has what's waiting for the reader, and then all the team's topics.
import icons { Icon }
import extra/data_table/pagination { Pagination }
import widgets/tabs
import ../../src/board { Duties, Shelf }
import ./layout { Shell }
import ./topic_cards { TopicCards }

table shelf_label(shelf: Shelf) -> Str {
  :open   => "Open"
  :mine   => "Concerning you"
  :closed => "Closed"
}

table empty_shelf(shelf: Shelf) -> Str {
  :open   => "Nothing is open. Start a topic for the next thing that needs settling."
  :mine   => "No open topic concerns you."
  :closed => "Decisions will be kept here once their topics close."
}

view BoardScreen(
  edit shelf: Shelf = :open,
  edit search: Text = "",
  edit page: Int = 1,
) at "/" in Shell {
  live duties = await Server.board.duties()
  live listing = await Server.board.list(@shelf, @search, @page)

  <main class="flow">
    <header>
      <hgroup>
        <h1>"The board"</h1>
        <p>
          match @duties.to_answer.size {
            0 => "You're caught up on everything you missed."
            1 => "1 topic is waiting to hear from you."
            else => "{@duties.to_answer.size} topics are waiting to hear from you."
          }
        </p>
      </hgroup>
      <a class="button primary" href="/new"><Icon name={icons.plus}/>"New topic"</a>
    </header>
    <DutyLists duties={@duties}/>
    <div class="stack">
      <div class="row">
        <tabs.Tabs
          id="shelves"
          aria-label="Topics"
          items={Shelf.all}
          selected={@shelf}
          on.select={(@shelf, @page) = (value, 1)}
        >
          view label(tab) { {shelf_label(tab)} }
        </tabs.Tabs>
        <input
          class="end search"
          type="search"
          aria-label="Search"
          placeholder="Search what was said"
          value={edit @search}
          on.input={@page = 1}
        />
      </div>
      <tabs.Panel id="shelves" class="shelf">
        if not @listing.cards.is_empty() {
          <TopicCards cards={@listing.cards}/>
        } else if @search.is_blank() {
          <p class="empty">{empty_shelf(@shelf)}</p>
        } else {
          <p class="empty">"No topic in this tab has those words."</p>
        }
      </tabs.Panel>
      if @listing.page_count > 1 {
        <Pagination
          page={@listing.page}
          page_count={@listing.page_count}
          on.change={@page = value}
        />
      }
    </div>
  </main>
}

view DutyLists(duties: Duties) {
  if not duties.to_answer.is_empty() {
    <div class="stack to-answer">
      <h2><Icon name={icons.hand}/>"Your turn"</h2>
      <TopicCards cards={duties.to_answer}/>
    </div>
  }
  if not duties.to_close.is_empty() {
    <div class="stack to-close">
      <h2><Icon name={icons.check}/>"Ready for you to close"</h2>
      <TopicCards cards={duties.to_close}/>
    </div>
  }
}
