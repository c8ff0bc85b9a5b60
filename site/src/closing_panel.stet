// Whether a topic can close, and its owner's buttons for closing it, reopening it and going ahead
// for now.
import calls { Seen }
import icons { Icon }
import locale
import widgets/dialog
import ../../src/closing { Revision }
import ../../src/provisional
import ../../src/reminders
import ../../src/thread { Thread }
import ./seats { awaited_names }

pub view ClosingPanel(topic: Thread) {
  live decision = calls.deciding_on(topic.revision)
  live awaited = awaited_names(topic.seats, topic.reader)
  var is_closing = false
  var is_going_ahead = false

  // These outlast the dialogs, which may be closed to read a late reply.
  var typed_decision = ""
  var typed_provisional = ""

  <div class="card stack closing">
    if topic.is_closed {
      <h2>"Closed"</h2>
      <p>"Everyone it concerns has had their turn."</p>
      if topic.allowed.has(:reopen) {
        <button on.click={await Server.closing.reopen(@decision.seen)}>"Reopen"</button>
      }
    } else if not @awaited.is_empty() {
      <h2>"Not ready to close"</h2>
      <p>"Waiting for {locale.list(@awaited)}."</p>
      if topic.may_go_ahead {
        <button on.click={@is_going_ahead = true}>
          <Icon name={icons.signpost}/>"Go ahead for now"
        </button>
      }
      if topic.may_remind {
        <button on.click={await Server.reminders.send(topic.id)}>
          <Icon name={icons.bell}/>"Send a reminder"
        </button>
      }
    } else if topic.allowed.has(:manage) {
      <h2>"Yours to close"</h2>
      <p>"Nobody is waiting for a turn."</p>
      <button on.click={@is_closing = true}><Icon name={icons.check}/>"Close the topic"</button>
    } else {
      <h2>"Open"</h2>
      <p>"Nobody is waiting for a turn, so {topic.owner.name} can close this."</p>
    }
  </div>
  if @is_closing {
    <CloseDialog seen={@decision.seen} typed={edit @typed_decision} on.close={@is_closing = false}/>
  }
  if @is_going_ahead {
    <GoAheadDialog
      seen={@decision.seen}
      typed={edit @typed_provisional}
      on.close={@is_going_ahead = false}
    />
  }
}

view CloseDialog(seen: Seen<Revision>, edit typed: Text, on.close) {
  <dialog.AlertDialog aria-label="Decision" on.close={on.close()}>
    <form
      on.submit={
        await Server.closing.close(seen, form)
        @typed = ""
        on.close()
      }
    >
      <h2>"Close this topic"</h2>
      <div>
        <label>
          "What was decided?"
          <textarea name="decision" value={edit @typed} rows="4" required autofocus></textarea>
        </label>
      </div>
      <footer>
        <button type="button" on.click={on.close()}>"Cancel"</button>
        <button class="primary">"Record it and close"</button>
      </footer>
    </form>
  </dialog.AlertDialog>
}

view GoAheadDialog(seen: Seen<Revision>, edit typed: Text, on.close) {
  <dialog.AlertDialog aria-label="Provisional decision" on.close={on.close()}>
    <form
      on.submit={
        await Server.provisional.post(seen, form)
        @typed = ""
        on.close()
      }
    >
      <h2>"Post a provisional decision"</h2>
      <div>
        <label>
          "What will you do for now?"
          <textarea name="decision" value={edit @typed} rows="4" required autofocus></textarea>
        </label>
      </div>
      <p class="muted">"The topic stays open, and those who are away keep their turn."</p>
      <footer>
        <button type="button" on.click={on.close()}>"Cancel"</button>
        <button class="primary">"Record it and go ahead"</button>
      </footer>
    </form>
  </dialog.AlertDialog>
}
