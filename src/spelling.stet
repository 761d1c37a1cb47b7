// Reads what people have typed as it looks to them, without the characters that they can't see.
import unicode

// Two names, or two labels, are the same just when they have the same key.
pub fn key(words: Str) -> Text { unicode.name_key(visible(words)) }

pub fn visible(text: Str) -> Text {
  unicode.split_where(text, c => unicode.is_default_ignorable(c)).join("")
}
