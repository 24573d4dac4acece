// The kinds of text that people type, and how two spellings are compared.
import unicode

pub type Name = Text
  where it.char_count() <= 100 and is_written(it), "must have 1 to 100 characters"

// A group's view may have thousands of these, so they're limited in bytes.
pub type Phrase = Text where it.size <= 300 and is_written(it), "must have 1 to 300 bytes"
pub type Paragraph = Text where it.size <= 1000 and is_written(it), "must have 1 to 1000 bytes"

// Returns false if a reader would see nothing there.
pub fn is_written(text: Str) -> Bool {
  text.chars.any(
    c => not c.is_space() and unicode.is_printable(c) and not unicode.is_default_ignorable(c)
  )
}

test is_written {
  "a"        => true
  ""         => false
  " \t\n"    => false
  "\u{200B}" => false
}

// Two texts say the same if they differ only in case, spacing or the encoding of accents.
pub fn key(text: Str) -> Text { unicode.name_key(unicode.words(text).join(" ")) }

expect key(" Seed  Color ") == key("seed color")
expect key("1.5") != key("15")

// Like `key`, but with no spaces or punctuation at all. It's for suggestions, which a person
// checks.
pub fn loose_key(text: Str) -> Text {
  var kept = ""
  for c in unicode.name_key(text).chars {
    if not c.is_space() and not unicode.is_punctuation_or_symbol(c) { kept.push_char(c) }
  }

  kept
}

expect loose_key("PI-123 456") == loose_key("pi 123456")
expect loose_key(" ? ") == ""
