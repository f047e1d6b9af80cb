// Titles. A `Title` is what a draft or a link holds, and a `ShownTitle` is what a player reads.

const longest_title = 30
pub const default_title = "My corral"

// It may be blank in an old draft or link. That keeps it, since its game is saved under its code.
pub type Title = Text where 1 <= it.char_count() <= longest_title

pub type ShownTitle = Text where not it.is_blank()

pub fn cut_to_fit(typed: Str) -> Text { typed.first_chars(longest_title) }

// Nothing but white space counts as no title, whether it was just typed or saved long ago.
pub fn or_default(title: Str) -> ShownTitle {
  if title.is_blank() { default_title } else { title }
}
