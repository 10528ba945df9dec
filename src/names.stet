// The kinds of text and dates that callers send.
import time { Date }
import unicode

const code_letters = ascii_set("abcdefghijklmnopqrstuvwxyz0123456789-_")

// Identifies a department or a category. It has only one spelling, and goes in a path as it is.
pub type Code = Text
  where 1 <= it.size <= 40 and it.bytes.all(byte => code_letters.has(byte)),
    "must be 1 to 40 lower-case letters, digits, dashes or underscores"

// Postgres refuses a text with a zero byte.
pub type Storable = Text where not it.bytes.has(0), "can't have a zero byte"

pub type Name = Storable
  where it.char_count() <= 100 and not unicode.trim(it).is_empty(),
    "must be 1 to 100 characters, and not blank"

// A supplier, or a document's number or reference.
pub type Identifier = Name where not tidy(it).is_empty(), "can't be blank"

pub type Description = Storable where it.char_count() <= 500, "must be at most 500 characters"

// Postgres has no year 0.
pub type Day = Date where it.year >= 1, "must be in the year 1 or later"

fn is_unseen(char: Char) -> Bool {
  char is '\u{ad}' | '\u{200b}'..='\u{200f}' | '\u{2060}' | '\u{feff}'
}

// Returns a name's words with one space between them, and without the characters nobody can see.
pub fn tidy(name: Str) -> Text {
  unicode.words(unicode.split_where(name, is_unseen).join("")).join(" ")
}

// Takes a `unicode.name_key`, which has I as i, and İ as i with a dot above. Returns it with each
// of those, and each ı, as a plain i.
fn with_one_i(folded: Str) -> Text {
  if not folded.contains("ı") and not folded.contains("\u{307}") { return folded }

  var plain = "", is_on_i = false
  for char in unicode.nfd(folded.replace("ı", "i")).chars {
    if is_on_i and char == '\u{307}' { continue }
    plain.push_char(char)

    // An accent below a letter is sorted before its dot.
    is_on_i = char == 'i' or (is_on_i and char is '\u{316}'..='\u{33c}')
  }

  unicode.nfc(plain)
}

// Returns what identifies a supplier or a document's number. People type these, so one that differs
// only in case, in spacing or in characters that nobody can see is the same. Turkish pairs I with ı
// and İ with i, so those four are one letter.
pub fn key(name: Str) -> Text { with_one_i(unicode.name_key(tidy(name))) }
