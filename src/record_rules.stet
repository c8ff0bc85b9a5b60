// What `State.rules` asks of posts: each is in its sender's name, and stays as it is.
import ./state { State, all_edits, all_news, is_new_entry }

pub fn posts_in_own_name(before: State, after: State, user: Str) -> Bool {
  all_news(before, after, (_, _, news) => news.all(entry => entry.author == user))
}

pub fn keeps_entries(before: State, after: State) -> Bool {
  all_edits(before, after, (was, now) => {
    size = was.entries.size
    now.entries.size >= size and now.entries[..size] == was.entries[..]
  })
}

pub fn writes_words_once(before: State, after: State) -> Bool {
  after.posts.all_changes(before.posts, ((id, position), old_words, _) => {
    old_words is none and is_new_entry(before, after, id, position)
  })
}
