// One topic: what has been said, and who has yet to have their turn.
import icons { Icon }
import ../../src/excerpt { TickedRecap }
import ../../src/thread { Thread }
import ./closing_panel { ClosingPanel }
import ./details_form { DetailsDialog }
import ./layout { Shell }
import ./recap_form { RecapDialog, RecapDraft }
import ./response_form { ResponseForm }
import ./seats { Seats }
import ./timeline_view { GoingAhead, TickedRecaps, Timeline }

view TopicScreen(id: Text) at "/topics/{id}" in Shell {
  live shown = await Server.thread.get(id)

  match @shown {
    :whole(topic) => <WholeTopic topic={topic}/>
    :excerpt(recaps) => <Excerpt id={id} recaps={recaps}/>
  }
}

view Excerpt(id: Str, recaps: [TickedRecap]) {
  <title>"A private topic"</title>
  <main class="flow narrow">
    <hgroup>
      <h1>"A private topic"</h1>
      <p>"You're no longer on it, so you see only the recaps that ticked you."</p>
    </hgroup>
    <TickedRecaps topic_id={id} recaps={recaps}/>
  </main>
}

view WholeTopic(topic: Thread) {
  <title>{topic.details.title}</title>
  <main class="flow">
    <Heading topic={topic}/>
    <div class="topic">
      <div class="stack discussion">
        <GoingAhead topic={topic}/>
        <YourTurn unanswered={topic.unanswered}/>
        if not topic.details.background.is_blank() {
          <p class="words background">{topic.details.background}</p>
        }
        <Timeline topic={topic}/>
        if topic.allowed.has(:post) { <ResponseForm topic={topic}/> }
      </div>
      <aside class="stack">
        <ClosingPanel topic={topic}/>
        <div class="card stack"><Seats topic={topic}/></div>
      </aside>
    </div>
  </main>
}

view YourTurn(unanswered: [Int]) {
  first = unanswered.first() else return

  <p class="your-turn" role="status">
    <Icon name={icons.hand}/>
    <span>
      <strong>"It's your turn. "</strong>
      "You missed "
      <a href="#post-{first}">{unanswered.size.with_noun("conversation", "conversations")}</a>
      ", and this can't close until you've responded."
    </span>
  </p>
}

view Heading(topic: Thread) {
  var is_editing = false
  var is_reporting = false
  var recap = RecapDraft(topic.reader)

  <header>
    <hgroup>
      <h1>{topic.details.title}</h1>
      <p class="row">
        if topic.is_closed { <span class="badge success">"Closed"</span> }
        if topic.is_private {
          <span class="badge"><Icon name={icons.lock}/>"Private"</span>
        }
        <span>"Owned by {topic.owner.name}"</span>
      </p>
    </hgroup>
    if topic.allowed.has(:manage) {
      <button class="ghost" on.click={@is_editing = true}><Icon name={icons.pencil}/>"Edit"</button>
    }
    if topic.allowed.has(:post) {
      <button class.primary={not topic.is_my_turn} on.click={@is_reporting = true}>
        <Icon name={icons.utensils}/>"Post a recap"
      </button>
    }
  </header>

  // These stay if the topic is closed meanwhile, so that the writer keeps their words.
  if @is_editing {
    <DetailsDialog topic={topic} on.close={@is_editing = false}/>
  }
  if @is_reporting {
    <RecapDialog topic={topic} draft={edit @recap} on.close={@is_reporting = false}/>
  }
}
