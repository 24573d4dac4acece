// The kinds of text that people type, and how two spellings are compared.
import unicode

pub type Name = Text
  where it.char_count() <= 100 and is_written(it), "must have 1 to 100 characters"

// A group's view may have thousands of these, so they're limited in bytes.
pub type Phrase = Text where it.size <= 300 and is_written(it), "must have 1 to 300 bytes"
pub type Paragraph = Text where it.size <= 1000 and is_written(it), "must have 1 to 1000 bytes"

// Returns false if a reader would see nothing there.
pub fn is_written(text: Str) -> Bool {
  text.chars.any(
    c => not c.is_space() and unicode.is_printable(c) and not unicode.is_default_ignorable(c)
  )
}

test is_written {
  "a"        => true
  ""         => false
  " \t\n"    => false
  "\u{200B}" => false
}

// ## Keys
// The database stores these, so a change to one takes a migration that lists every sample for
// upgrades.stet.

// Pasted text often has one of these, such as a soft hyphen or a byte order mark.
fn is_invisible(c: Char) -> Bool {
  unicode.is_default_ignorable(c) or (unicode.category(c) is :control and not c.is_space())
}

// Returns the words in lower case, with no invisible characters and one encoding of accents. Unlike
// a key, that's fit to show.
pub fn lower(text: Str) -> Text {
  visible = unicode.split_where(text, is_invisible).join("")
  unicode.name_key(unicode.words(visible).join(" "))
}

const dot_above = '\u{307}'

// Turkish pairs İ with i and I with ı, and nothing says which language a text is in. `lower` leaves
// İ as an i and a dot, with any accent from below the letter between them.
fn with_one_i(take lowered: Text) -> Text {
  if not lowered.contains("ı") and not lowered.contains("{dot_above}") { return lowered }

  var kept = "", is_on_i = false
  for c in unicode.nfd(lowered.replace("ı", "i")).chars {
    if unicode.category(c) is not :nonspacing_mark { is_on_i = c == 'i' }
    if not (is_on_i and c == dot_above) { kept.push_char(c) }
  }

  unicode.nfc(kept)
}

// Two texts say the same if they have the same words, apart from case, the encoding of accents,
// invisible characters and the kind of i, apostrophe or dash.
pub fn key(text: Str) -> Text {
  var same = with_one_i(lower(text))
  for apostrophe in ["’", "‘"] { same = same.replace(apostrophe, "'") }
  for dash in ["‐", "–", "—"] { same = same.replace(dash, "-") }
  same
}

expect key(" Seed  Color ") == key("seed color")
expect key("İ\u{323}") == key("ị") and key("ı\u{301}") == key("Í")
expect key("í") != key("i") and key("iż") != key("iz")
expect key("1.5") != key("15")
expect key("1 1/2") != key("11/2")

// Like `key`, but with no spaces. It's for the name of a trait or a site, where a second spelling
// would hide a conflict or pass for a backup.
pub fn unspaced_key(text: Str) -> Text { key(text).replace(" ", "") }

expect unspaced_key("Vault 1.2") != unspaced_key("Vault 12")

// Like `unspaced_key`, but with no punctuation either. It's for suggestions, which a person checks.
pub fn loose_key(text: Str) -> Text {
  var kept = ""
  for c in unspaced_key(text).chars {
    if not unicode.is_punctuation_or_symbol(c) { kept.push_char(c) }
  }

  kept
}

expect loose_key("PI-123 456") == loose_key("pi 123456")
expect loose_key(" ? ") == ""
