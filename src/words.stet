// The kinds of text that people write. A form shows the message that follows each `where`.

pub type Title = Text
  where not it.is_blank() and it.char_count() <= 120, "Enter a title of up to 120 characters."

pub type Background = Text where it.char_count() <= 5_000, "Keep this to 5,000 characters."

// A recap, a reply or a decision.
pub type Words = Text
  where not it.is_blank() and it.char_count() <= 5_000,
    "Write something, in up to 5,000 characters."

// What a topic is about, as it's saved. The page gets `topics.Details` in its place.
pub data Subject { title: Title, background: Background }
