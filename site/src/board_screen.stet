// The first screen, which lists the topics.
import ./layout { Shell }
import ../../src/board

view BoardScreen() at "/" in Shell {
  live cards = await Server.board.list()

  <main class="flow">
    <h1>"The board"</h1>
    <ul class="list">
      for card in @cards { <li>{card.title}</li> }
    </ul>
  </main>
}
