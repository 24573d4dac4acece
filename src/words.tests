// The proofs and the database's rules trust the keys. So these send a text in two spellings to each
// route that compares one.
import json
import keys
import server/scenarios { Reply }
import ./helpers {
  added, admin, confirm, is_refused, is_taken, new_packet, new_sample, new_site, set_trait,
  try_to_retire, with_server,
}
import ./old_builds { Build, upgrade }

with scenarios
with Keys, keys.KeyChecks = helpers.test_keys()

table Unseen    | text: Str {
  byte_order    | "\u{FEFF}"
  soft_hyphen   | "\u{AD}"
  zero_width    | "\u{200B}"
  left_to_right | "\u{200E}"
  variation     | "\u{FE0F}"
  end_of_file   | "\u{1A}"
}

table Gap  | text: Str {
  nothing  | ""
  space    | " "
  wide     | " \t"
  no_break | "\u{A0}"
}

table LetterI    | text: Str {
  small          | "i"
  dotless        | "ı"
  capital        | "I"
  dotted_capital | "İ"
}

table Apostrophe | text: Str {
  straight       | "'"
  closing        | "’"
  opening        | "‘"
}

table Dash | text: Str {
  minus    | "-"
  hyphen   | "‐"
  en       | "–"
  em       | "—"
}

type Position = Int where 0 <= it <= 12

fn insert(text: Str, at: Position, extra: Str) -> Text {
  before = text.first_bytes(at)
  "{before}{extra}{text[before.size..]}"
}

// Changes that leave a text with the same words.
data Respelling {
  unseen: Unseen,
  at: Position,
  margin: Gap,
  letter_i: LetterI,
  apostrophe: Apostrophe,
  dash: Dash,
  is_upper: Bool,
  splits_accents: Bool,
}

fn Respelling.of(self, text: Str) -> Text {
  var typed = unicode.nfc(unicode.nfd(text).replace("i", @letter_i.text))
  typed = typed.replace("'", @apostrophe.text).replace("-", @dash.text)
  if @is_upper { typed = unicode.upper(typed) }
  if @splits_accents { typed = unicode.nfd(typed) }
  insert("{@margin.text}{typed}{@margin.text}", @at, @unseen.text)
}

test "every letter matches itself in each other case, by any language's rules" {
  for code in 0..0x20000 {
    c = Char.of(u32(code)) else continue
    for other in [unicode.lower_char(c), unicode.upper_char(c), unicode.title_char(c)] {
      if other != c { expect key("{c}") == key("{other}") }
    }
  }
}

test "the apostrophes are one character, the dashes another, and other punctuation is itself" {
  for code in 0..0x20000 {
    c = Char.of(u32(code)) else continue
    if not unicode.is_punctuation_or_symbol(c) { continue }
    text = "{c}"
    if Apostrophe.all.any(mark => mark.text == text) {
      expect key(text) == key("'")
    } else if Dash.all.any(mark => mark.text == text) {
      expect key(text) == key("-")
    } else {
      expect key(text) == Build.unspaced.key(text)
    }
  }

  expect key("'") != key("-")
}

test "a trait or a site is the same one, however it's spelled and spaced" (
  other: Respelling,
  gap: Gap,
  at: Position,
) {
  name = "Sección 2-O'Higgins"
  respelled = other.of(insert(name.replace(" ", ""), at, gap.text))
  with_server(() => {
    _ = new_site(name)
    expect is_taken(respelled)

    (a, b) = (new_sample("W-1"), new_sample("W-2"))
    set_trait(a, name, "red")
    set_trait(b, respelled, "white")
    expect is_refused(confirm([a, b]), "reason_needed")

    set_trait(a, respelled, "white")
    expect admin().get("/samples/{a}").int_at("traits.size") == 1
    expect confirm([a, b]).status() == 201
  })
}

fn maize(number: Str, spell: fn(Str) -> Text) -> Text {
  json.object()
    .put("number", spell(number))
    .put("crop", spell("Maíz"))
    .put("names", [spell("Cónico-d'or")])
    .put("collection_site", spell("San José"))
    .finish()
}

// Records a sample with a trait, and restricted seed at two sites.
fn stock_maize(number: Str, spell: fn(Str) -> Text) -> Int {
  id = added(admin().post("/samples", maize(number, spell)))
  set_trait(id, "color", spell("Café claro-d'or"))
  for site in [1, 2] {
    _ = new_packet(id, site, 300, conditions: [spell("Sólo ensayos - O'Neil")])
  }

  id
}

test "any other text is the same one, however its words are spelled" (other: Respelling) {
  with_server(() => {
    _ = (new_site("Lima"), new_site("Svalbard"))
    (a, b) = (stock_maize("M-1", text => "{text}"), stock_maize("M-2", text => other.of(text)))
    expect is_refused(
      admin().post("/samples", maize("M-1", text => other.of(text))),
      "number_taken",
    )
    expect admin().get("/samples?number=M-2").int_at("items.0.id") == b
    expect admin().get("/suggestions").int_at("items.size") == 1

    view = admin().get("/groups/{added(confirm([a, b]))}")
    expect view.int_at("names.size") == 1 and view.int_at("conditions.size") == 1
    expect try_to_retire(b).status() == 204
  })
}

test "what an earlier build saved is the same text, however it was spelled" (
  build: Build,
  other: Respelling,
) {
  set_time_limit(5m)
  build.with_database(() => {
    (site, _) = (build.save_site(other.of("Sección 2-O'Higgins")), build.save_site("Svalbard"))
    a = build.save_sample(other.of("Criollo-1"), other.of("Chichén Itzá"), crop: other.of("Maíz"))
    build.save_trait(a, other.of("Tipo de l'épi"), other.of("Semi-cristalino"))
    build.save_trait(a, other.of("Ciclo"), "Corto")
    build.save_packet(a, site, 1, [other.of("Sólo investigación - O'Neil")])
    upgrade()

    expect is_taken("Sección 2-O'Higgins")
    expect admin().get("/samples?number=Criollo-1").int_at("items.0.id") == a
    b = new_sample("B", site: "Chichén Itzá", crop: "Maíz")
    set_trait(b, "Tipo de l'épi", "Semi-cristalino")
    set_trait(b, "Ciclo", "Largo")
    found = admin().get("/suggestions?crop=Ma%C3%ADz")
    expect found.int_at("items.0.conflicting_traits.size") == 1

    for id in [1, 2] {
      _ = new_packet(b, id, 300, conditions: ["Sólo investigación - O'Neil"])
    }

    _ = added(confirm([a, b], "Sown late."))
    expect try_to_retire(a).status() == 204

    shown = admin().get("/samples/{a}")
    expect shown.text_at("number") == other.of("Criollo-1")
    expect shown.text_at("traits.1.name") == other.of("Tipo de l'épi")
    expect shown.text_at("traits.1.value") == other.of("Semi-cristalino")
    expect shown.text_at("packets.0.conditions.0") == other.of("Sólo investigación - O'Neil")
    expect admin().get("/sites").text_at("items.0.name") == other.of("Sección 2-O'Higgins")
  })
}

test "values and conditions that differ by a point, a space or an accent stay different" {
  (first, second) = each(("1.5", "15"), ("1 1/2", "11/2"), ("papa", "papá"))
  with_server(() => {
    (a, b, _, _) = (new_sample("W-1"), new_sample("W-2"), new_site("Lima"), new_site("Svalbard"))
    for (sample, text) in [(a, first), (b, second)] {
      set_trait(sample, "kind", text)
      for site in [1, 2] { _ = new_packet(sample, site, 300, conditions: [text]) }
    }

    expect is_refused(confirm([a, b]), "reason_needed")
    _ = added(confirm([a, b], "Their DNA matches."))
    expect is_refused(try_to_retire(b), "loses_restriction")
  })
}

test "a site can't be added again with another kind of i" {
  with_server(() => {
    _ = new_site("İzmir")
    for name in ["izmir", "İZMİR", "IZMIR"] { expect is_taken(name) }
  })
}

// Tries to group two new samples with one trait each, and gives no reason.
fn confirm_traits(one: (Str, Str), other: (Str, Str)) -> Reply {
  (a, b) = (new_sample("A"), new_sample("B"))
  set_trait(a, one.0, one.1)
  set_trait(b, other.0, other.1)
  confirm([a, b])
}

test "a Turkish trait in another case is the same trait, and a value the same value" {
  with_server(() => {
    refusal = confirm_traits(("Dane rengi", "kırmızı"), ("DANE RENGİ", "beyaz"))
    expect is_refused(refusal, "reason_needed") and refusal.json_at("traits") == `["dane rengi"]`
    set_trait(2, "Dane rengi", "KIRMIZI")
    expect confirm([1, 2]).status() == 201
  })
}

test "a refusal doesn't respell a trait's name" {
  with_server(() => {
    refusal = confirm_traits(("Kılçık", "var"), ("KILÇIK", "yok"))
    expect is_refused(refusal, "reason_needed") and refusal.text_at("traits.0") == "kılçık"
  })
}

test "a site can't be added again with another apostrophe, but a point still counts" {
  with_server(() => {
    _ = (new_site("Xi'an"), new_site("Vault 1.2"))
    expect is_taken("Xi’an") and not is_taken("Vault 12")
  })
}

test "another apostrophe or dash doesn't hide a conflict" {
  (one, other) = each(
    (("Farmer's rating", "good"), ("Farmer’s rating", "poor")),
    (("1000-grain weight", "40"), ("1000–grain weight", "25")),
  )
  with_server(() => {
    expect is_refused(confirm_traits(one, other), "reason_needed")
  })
}

test "another dash doesn't make a conflict" {
  with_server(() => {
    expect confirm_traits(("Height", "90-100"), ("Height", "90–100")).status() == 201
  })
}

test "a genotype in another case is no conflict, and nor is a trait whose name has an underscore" {
  (one, other) =
    each((("Rht", "RR"), ("Rht", "rr")), (("seed color", "red"), ("seed_color", "white")))
  with_server(() => { expect confirm_traits(one, other).status() == 201 })
}
