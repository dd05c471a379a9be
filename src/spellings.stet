// Checks each new title and library in the holdings. A library that's typed in two ways would count
// as two copies, and a title's second spelling would be without its promises.

import unicode
import ./fields { BadLine }

pub table Kind | field: Str {
  title        | "title"
  library      | "library's name"
}

// The titles so far, or the libraries.
pub type Spellings { kind: Kind, by_appearance: Map<Text, Text> = Map() }

pub fn Spellings.new(kind: Kind) -> Spellings { Spellings { kind } }

// Takes a name whose bytes haven't been seen before. If it's a further spelling of an earlier one,
// it returns a message that says so.
pub fn Spellings.add(edit self, field: [u8]) -> Text? {
  (name, key) = @parse(field)
  first = @by_appearance.get_or_insert(key, name)
  if first == name { return none }
  "\"{name}\" and \"{first}\" look like one {@kind.name}, so spell them alike"
}

// Returns the first spelling that was added for this name, if there is one.
pub fn Spellings.find(self, field: [u8]) -> Text? {
  (_, key) = @parse(field)
  @by_appearance.get(key)
}

// Returns a name and its appearance, or fails if the field can't be a name.
fn Spellings.parse(self, field: [u8]) -> (Str, Text) {
  from field

  name = fields.name(field, @kind.field)
  key = appearance(name)
  if key.is_empty() { fail BadLine { reason: "the {@kind.field} is empty" } }
  if @kind is :library and leaves_quote_open(name) {
    fail BadLine {
      reason: "commas separate the owners even between quotes, so take the quotes out",
    }
  }

  (name, key)
}

// Spreadsheets put quotes around text that has a comma, and this is what's before that comma.
fn leaves_quote_open(name: Str) -> Bool {
  unicode.trim(name).starts_with("\"") and name.count("\"") % 2 == 1
}

// Returns a key that ignores case, spacing, invisible characters, apostrophes and quotation marks,
// the kind of dash, and how a letter or an accent was typed.
fn appearance(name: Str) -> Text {
  // An acute accent by itself, which decomposes like this, is often typed for an apostrophe.
  decomposed = unicode.nfkd(name).replace(" \u{301}", "")

  var plain = ""
  for char in decomposed.chars {
    if unicode.is_default_ignorable(char) or is_quote(char) { continue }
    plain.push_char(if is_dash(char) { '-' } else { char })
  }

  // Turkish has an i with a dot and one without, and the capital I may stand for either.
  key = unicode.name_key(unicode.words(plain).join(" "))
  key.replace("i\u{307}", "i").replace("\u{131}", "i")
}

fn is_quote(char: Char) -> Bool {
  match char {
    // These have Unicode's Quotation_Mark property, and the others that have it decompose to them.
    '"' | '\'' | '\u{ab}' | '\u{bb}' | '\u{2018}'..='\u{201f}' | '\u{2039}' | '\u{203a}' => true
    '\u{2e42}' | '\u{300c}'..='\u{300f}' | '\u{301d}'..='\u{301f}' => true

    // The rest only look like apostrophes or quotation marks.
    '`' | '\u{2032}' | '\u{2035}' => true  // an accent and the primes
    '\u{2b9}'..='\u{2bf}' | '\u{2ee}' | '\u{a78b}' | '\u{a78c}' => true  // letters
    '\u{55a}' | '\u{5f3}' | '\u{5f4}' | '\u{7f4}' | '\u{7f5}' => true  // Armenian, Hebrew and N'Ko
    '\u{275b}'..='\u{2760}' | '\u{276e}' | '\u{276f}' => true  // ornaments
    '\u{1f676}'..='\u{1f678}' => true  // more ornaments
    else => false
  }
}

fn is_dash(char: Char) -> Bool {
  minus_sign = '\u{2212}'
  char == minus_sign or unicode.category(char) is :dash_punctuation
}
