// The words for a brother's or sister's visit. They have blanks, as a scene's do.

pub const title = "A Place at the Table"

pub const making_up = "went round and made it up with <your> <kin> <sibling>"

pub const made_up = """
  There was a long moment on the doorstep, with the children looking on, and then <sibling> asked
  what was for supper and went to fetch a coat.
  """

// This stands where a scene's title would, for a choice that a brother or sister made.
pub fn story_title(teller: Str) -> Text { "{teller}'s story" }
