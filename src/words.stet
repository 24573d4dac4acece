// The kinds of text that people type, and how two spellings are compared.
import unicode

pub type Name = Text
  where it.char_count() <= 100 and is_written(it), "must have 1 to 100 characters"

pub type Phrase = Text
  where it.char_count() <= 200 and is_written(it), "must have 1 to 200 characters"

pub type Paragraph = Text
  where it.char_count() <= 1000 and is_written(it), "must have 1 to 1000 characters"

// Returns false if a reader would see nothing there.
pub fn is_written(text: Str) -> Bool {
  text.chars.any(
    c => not c.is_space() and unicode.is_printable(c) and not unicode.is_default_ignorable(c)
  )
}

test is_written {
  "a"        => true
  ""         => false
  " \t\n"    => false
  "\u{200B}" => false
}

// Two texts say the same if they differ only in case, spacing or the encoding of accents.
pub fn key(text: Str) -> Text { unicode.name_key(unicode.words(text).join(" ")) }

expect key(" Seed  Color ") == key("seed color")
expect key("1.5") != key("15")
