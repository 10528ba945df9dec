// The kinds of text that callers send.
import unicode

const code_letters = ascii_set("abcdefghijklmnopqrstuvwxyz0123456789-_")

// Identifies a department or a category. It has only one spelling, and goes in a path as it is.
pub type Code = Text
  where 1 <= it.size <= 40 and it.bytes.all(byte => code_letters.has(byte)),
    "must be 1 to 40 lower-case letters, digits, dashes or underscores"

pub type Name = Text
  where it.char_count() <= 100 and not unicode.trim(it).is_empty(),
    "must be 1 to 100 characters, and not blank"
