// The first screen, which lists the topics.
import ./layout { Layout }
import ../../src/board

view BoardScreen() at "/" in Layout {
  live cards = await Server.board.list()

  <header>
    <h1>"The board"</h1>
    <button on.click={Server.sign_out("/")}>"Sign out"</button>
  </header>
  <ul class="list">
    for card in @cards { <li>{card.title}</li> }
  </ul>
}
