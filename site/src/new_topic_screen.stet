// The form that starts a topic.
import router
import ../../src/account
import ../../src/team { Choice }
import ../../src/topics
import ./layout { DeliberateButton, Field, Shell }
import ./people_picker { PeoplePicker }

view NewTopicScreen() at "/new" in Shell {
  live me = await Server.account.me()
  var colleagues: List<Choice> = []

  <title>"New topic"</title>
  <main class="flow narrow">
    <hgroup>
      <h1>"What needs settling?"</h1>
      <p>"You'll own this topic, and can close it once everyone it concerns has had their turn."</p>
    </hgroup>
    <form
      class="card"
      on.submit={
        // allow(unchecked-edit): This only adds a topic.
        id = await Server.topics.start(form)
        router.replace("/topics/{id}")
      }
    >
      <Field label="Title" name="title" required autofocus autocomplete="off"/>
      <div>
        <label>
          "Background" <textarea name="background" rows="4" placeholder="Optional"></textarea>
        </label>
      </div>
      <PeoplePicker
        name="colleagues"
        label="Who else does it concern?"
        leave_out={[@me.id]}
        chosen={@colleagues}
        on.change={@colleagues = value}
      />
      <div>
        <label><input type="checkbox" name="is_private"/> "Keep it private"</label>
        <small class="muted">
          "Only the people who are put on it can read it. Who missed its conversations still counts in the coordinator's grid."
        </small>
      </div>
      <footer>
        <button type="button" on.click={router.push("/")}>"Cancel"</button>
        <DeliberateButton>"Start the topic"</DeliberateButton>
      </footer>
    </form>
  </main>
}
