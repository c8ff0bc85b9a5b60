// A member of the team, as everyone else may know them. Their email address stays in their account.

pub type UserName = Text
  where not it.is_blank() and it.char_count() <= 100, "Enter a name of up to 100 characters."

// Someone who has left keeps their row, since old topics still name them.
pub data Colleague { name: UserName, has_left: Bool = false, wants_mail: Bool = true }
