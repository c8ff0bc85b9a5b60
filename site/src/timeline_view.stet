// A topic's history, oldest first.
import avatar { Avatar }
import icons { Icon }
import locale
import time
import widgets/dialog
import widgets/relative_time { RelativeTime }
import ../../share/place { Place }
import ../../src/excerpt { TickedRecap }
import ../../src/recaps
import ../../src/team { Teammate }
import ../../src/thread { Thread }
import ../../src/timeline { Conversation, Post }
import ../../src/topics { Details }

pub view Timeline(topic: Thread) {
  <ol class="timeline">
    for post in topic.posts {
      <li id="post-{post.position}">
        match post.happening {
          :recap(conversation) => <WholeRecap
            topic={topic}
            post={post}
            conversation={conversation}
          />
          :reply(words) => <ReplyCard post={post} words={words}/>
          :correction(day, place) => <Note
            post={post}
            text="wasn't there {place.phrase} on {locale.date(day)}"
          />
          :decision(words) => <DecisionCard post={post} words={words}/>
          :provisional(words) => <ProvisionalCard post={post} words={words}/>
          :rewording(replaced) => {
            <Note post={post} text="edited the title or background"/>
            if replaced is some(details) { <Replaced details={details}/> }
          }
          :note(text) => <Note post={post} text={text}/>
        }
      </li>
    }
  </ol>
}

view Note(post: Post, text: Str) {
  <span class="dot"></span>
  <p class="note muted">
    <span><strong>{post.author}</strong>" {text}"</span>
    " · "
    <RelativeTime at={post.at} is_past={true}/>
  </p>
}

view Replaced(details: Details) {
  <dl class="replaced">
    <dt>"Title was"</dt>
    <dd class="words">{details.title}</dd>
    <dt>"Background was"</dt>
    if details.background.is_blank() {
      <dd class="muted">"Left empty"</dd>
    } else {
      <dd class="words">{details.background}</dd>
    }
  </dl>
}

view ReplyCard(post: Post, words: Str) {
  <Avatar name={post.author} class="marker"/>
  <article class="reply">
    <p>
      <strong>{post.author}</strong>
      <small class="muted">" · "<RelativeTime at={post.at} is_past={true}/></small>
    </p>
    <p class="words">{words}</p>
  </article>
}

view DecisionCard(post: Post, words: Str) {
  <span class="marker seal"><Icon name={icons.check}/></span>
  <article class="decision">
    <hgroup>
      <h2>"What was decided"</h2>
      <p>"Closed by {post.author} · "<RelativeTime at={post.at} is_past={true}/></p>
    </hgroup>
    <p class="words">{words}</p>
  </article>
}

view ProvisionalCard(post: Post, words: Str) {
  <span class="marker signpost"><Icon name={icons.signpost}/></span>
  <Provisional heading="What was decided for now" post={post} words={words}/>
}

// The provisional decision that stands, for the top of the screen.
pub view GoingAhead(topic: Thread) {
  position = topic.going_ahead else return
  post = topic.posts[position]

  if post.happening is :provisional(words) {
    <div class="going-ahead">
      <Provisional heading="Going ahead for now" post={post} words={words}/>
    </div>
  }
}

view Provisional(heading: Str, post: Post, words: Str) {
  <article class="provisional">
    <hgroup>
      <h2>{heading}</h2>
      <p>"A provisional decision by {post.author} · "<RelativeTime at={post.at} is_past={true}/></p>
    </hgroup>
    <p class="words">{words}</p>
  </article>
}

view WholeRecap(topic: Thread, post: Post, conversation: Conversation) {
  <RecapCard
    writer={post.author}
    day={conversation.day}
    place={conversation.place}
    words={conversation.words}
    posted_at={post.at}
    is_unanswered={topic.unanswered.has(post.position)}
  >
    <dt>"There"</dt>
    <dd class="present">
      <Names people={conversation.present}/>
      if conversation.may_correct {
        <CorrectButton
          topic_id={topic.id}
          position={post.position}
          detail="You'll be listed as having missed it. If that leaves you owed a turn, the topic will wait for you, even if it has closed. This can't be undone."
        />
      }
    </dd>
    <dt>"Missed it"</dt>
    <dd class="absent"><Names people={conversation.absent}/></dd>
  </RecapCard>
}

pub view TickedRecaps(topic_id: Str, recaps: [TickedRecap]) {
  <ol class="timeline">
    for recap in recaps {
      <li>
        <RecapCard writer={recap.writer} day={recap.day} place={recap.place} words={recap.words}>
          <dt>"Ticked"</dt>
          <dd>
            <Names people={recap.ticked}/>
            if recap.is_corrected {
              <span class="muted end">"You've said that you weren't there."</span>
            } else {
              <CorrectButton
                topic_id={topic_id}
                position={recap.position}
                detail="Those on the topic will see that you missed it. This can't be undone."
              />
            }
          </dd>
        </RecapCard>
      </li>
    }
  </ol>
}

// Its children are the rows that say who was there.
view RecapCard(
  writer: Str,
  day: time.Date,
  place: Place,
  words: Str,
  posted_at: Moment? = none,
  is_unanswered: Bool = false,
  children: view(),
) {
  <span class="marker plate"><PlaceIcon place={place}/></span>
  <article class="recap" class.unanswered={is_unanswered}>
    <hgroup>
      <h2>"What was said {place.phrase}"</h2>
      <p>
        "{locale.date(day)} · written up by {writer}"
        if posted_at is some(at) { " · " <RelativeTime at={at} is_past={true}/> }
      </p>
    </hgroup>
    <p class="words">{words}</p>
    <dl>children()</dl>
  </article>
}

view Names(people: [Teammate]) {
  if people.is_empty() { <span class="muted">"Nobody"</span> }
  for person in people { <span class="name">{person.name}</span> }
}

view CorrectButton(topic_id: Str, position: Int, detail: Str) {
  <button
    class="link end"
    on.click={
      if await dialog.confirm("Ticked by mistake?", detail: detail, accept: "Correct the recap") {
        await Server.recaps.correct(topic_id, position)
      }
    }
  >
    "I wasn't there"
  </button>
}

pub view PlaceIcon(place: Place) {
  match place {
    :lunch => <Icon name={icons.utensils}/>
    :coffee => <Icon name={icons.coffee}/>
    :corridor => <Icon name={icons.footprints}/>
    :desk => <Icon name={icons.lamp_desk}/>
    :meeting => <Icon name={icons.presentation}/>
    :elsewhere => <Icon name={icons.map_pin}/>
  }
}
