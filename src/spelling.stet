// Which words a check can have without quotes.

pub const name_bytes = ascii_set_where(c => c is 'a'..='z' | 'A'..='Z' | '0'..='9' | '_' | '.')

// A label is a check's name or a dimension's value. No arithmetic can follow one, so it may have
// hyphens, as 2026-12-31 does.
pub const label_bytes = ascii_set_where(c => name_bytes.has(c) or c == '-')

pub const reserved_words: List<Text> = [
  "and", "check", "except", "if", "in", "list", "none", "or", "over", "then",
]

// Writes a dimension's value as a check would, so that it can't be taken for anything else.
pub fn of_value(value: Str) -> Text {
  is_bare = value.bytes.all(byte => label_bytes.has(byte)) and not reserved_words.has(value)
  if is_bare { value } else { "\"{value.replace("\"", "\"\"")}\"" }
}
