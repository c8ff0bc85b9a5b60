// Whether a topic can close, and its owner's buttons for closing it, reopening it and going ahead
// for now.
import calls { Seen }
import icons { Icon }
import locale
import widgets/dialog
import ../../src/closing { Revision }
import ../../src/provisional
import ../../src/reminders
import ../../src/thread { Thread }
import ./seats { awaited_names }

pub view ClosingPanel(topic: Thread) {
  live decision = calls.deciding_on(topic.revision)
  live awaited = awaited_names(topic.seats, topic.reader)
  var is_closing = false
  var is_going_ahead = false

  // These outlast the dialogs, which may be closed to read a late reply.
  var typed_decision = ""
  var typed_provisional = ""

  <div class="card stack closing">
    if topic.is_closed {
      <h2>"Closed"</h2>
      <p>"Everyone it concerns has had their turn."</p>
      if topic.allowed.has(:reopen) {
        <button on.click={await Server.closing.reopen(@decision.seen)}>"Reopen"</button>
      }
    } else if not @awaited.is_empty() {
      <h2>"Not ready to close"</h2>
      <p>"Waiting for {locale.list(@awaited)}."</p>
      if topic.may_go_ahead {
        <button on.click={@is_going_ahead = true}>
          <Icon name={icons.signpost}/>"Go ahead for now"
        </button>
      }
      if topic.may_remind {
        <button on.click={await Server.reminders.send(topic.id)}>
          <Icon name={icons.bell}/>"Send a reminder"
        </button>
      }
    } else if topic.allowed.has(:manage) {
      <h2>"Yours to close"</h2>
      <p>"Nobody is waiting for a turn."</p>
      <button on.click={@is_closing = true}><Icon name={icons.check}/>"Close the topic"</button>
    } else {
      <h2>"Open"</h2>
      <p>"Nobody is waiting for a turn, so {topic.owner.name} can close this."</p>
    }
  </div>
  if @is_closing {
    <DecisionDialog
      kind={:final}
      seen={@decision.seen}
      typed={edit @typed_decision}
      on.close={@is_closing = false}
    />
  }
  if @is_going_ahead {
    <DecisionDialog
      kind={:provisional}
      seen={@decision.seen}
      typed={edit @typed_provisional}
      on.close={@is_going_ahead = false}
    />
  }
}

type DecisionKind = final | provisional

data Wording { label: Str, heading: Str, question: Str, hint: Str? = none, button: Str }

fn wording(kind: DecisionKind) -> Wording {
  match kind {
    :final => Wording {
      label: "Decision",
      heading: "Close this topic",
      question: "What was decided?",
      button: "Record it and close",
    }
    :provisional => Wording {
      label: "Provisional decision",
      heading: "Post a provisional decision",
      question: "What will you do for now?",
      hint: "The topic stays open, and those who are away keep their turn.",
      button: "Record it and go ahead",
    }
  }
}

view DecisionDialog(kind: DecisionKind, seen: Seen<Revision>, edit typed: Text, on.close) {
  words = wording(kind)

  <dialog.AlertDialog aria-label={words.label} on.close={on.close()}>
    <form
      on.submit={
        match kind {
          :final => await Server.closing.close(seen, form)
          :provisional => await Server.provisional.post(seen, form)
        }

        @typed = ""
        on.close()
      }
    >
      <h2>{words.heading}</h2>
      <div>
        <label>
          {words.question}
          <textarea name="decision" value={edit @typed} rows="4" required autofocus></textarea>
        </label>
      </div>
      if words.hint is some(hint) { <p class="muted">{hint}</p> }
      <footer>
        <button type="button" on.click={on.close()}>"Cancel"</button>
        <button class="primary">{words.button}</button>
      </footer>
    </form>
  </dialog.AlertDialog>
}
