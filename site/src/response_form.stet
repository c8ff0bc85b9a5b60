// Where someone replies, or says that they have nothing to add.
import calls
import ../../src/responses
import ../../src/thread { Thread }

pub view ResponseForm(topic: Thread) {
  // If another recap arrives while they're reading or typing, their next press is stopped once.
  live decision = calls.deciding_on(topic.prompt)

  <form
    class="card"
    on.submit={
      await Server.responses.reply(@decision.seen, form)
      form.reset()
    }
  >
    <div><label>"Your reply" <textarea name="words" rows="3" required></textarea></label></div>
    <footer>
      if topic.is_my_turn {
        <button type="button" on.click={await Server.responses.add_nothing(@decision.seen)}>
          "I have nothing to add"
        </button>
      }
      <button class.primary={topic.is_my_turn}>"Reply"</button>
    </footer>
  </form>
}
