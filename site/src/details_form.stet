// The dialog in which an owner rewords their topic.
import editing { Draft }
import widgets/dialog
import ../../src/thread { Thread }
import ../../src/topics
import ./layout { Field }

pub view DetailsDialog(topic: Thread, on.close) {
  var draft = Draft.of(topic.details)

  <dialog.AlertDialog aria-label="Title and background" on.close={on.close()}>
    <form
      edits={edit @draft}
      key={topic.id}
      on.submit={
        await Server.topics.reword(topic.id, form)
        on.close()
      }
    >
      <h2>"Edit this topic"</h2>
      <Field label="Title" value={edit @draft.title} required/>
      <div>
        <label>"Background" <textarea rows="5" value={edit @draft.background}></textarea></label>
      </div>
      <footer>
        <button type="button" on.click={on.close()}>"Cancel"</button>
        <button class="primary">"Save"</button>
      </footer>
    </form>
  </dialog.AlertDialog>
}
