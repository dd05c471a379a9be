// Notices a name that has been typed in two ways. One library under two spellings would count as
// two copies, and a title's second spelling would be without its promises.

import unicode
import ./fields { BadLine }

// The titles so far, or the libraries.
pub type Spellings { by_appearance: Map<Text, Text> = Map() }

pub fn Spellings.new() -> Spellings { Spellings {} }

// Takes a name that hasn't been seen before. `what` is "title" or "library".
pub fn Spellings.add(edit self, name: Str, what: Str) {
  if @by_appearance.put(appearance(name), name) is some(other) {
    fail BadLine { reason: "\"{name}\" and \"{other}\" look like one {what}, so spell them alike" }
  }
}

// Returns a key that ignores case, spacing, invisible characters, apostrophes and quotation marks,
// the kind of dash, and how a letter or an accent was typed.
fn appearance(name: Str) -> Text {
  // An acute accent by itself, which decomposes like this, is often typed for an apostrophe.
  decomposed = unicode.nfkd(name).replace(" \u{301}", "")

  var plain = ""
  for char in decomposed.chars {
    if unicode.is_default_ignorable(char) or is_quote(char) { continue }
    plain.push_char(if is_dash(char) { '-' } else { char })
  }

  // Turkish has an i with a dot and one without, and the capital I may stand for either.
  key = unicode.name_key(unicode.words(plain).join(" "))
  key.replace("i\u{307}", "i").replace("\u{131}", "i")
}

fn is_quote(char: Char) -> Bool {
  match char {
    '"' | '\'' | '`' | '\u{ab}' | '\u{bb}' | '\u{2018}'..='\u{201f}' => true
    '\u{2bb}' | '\u{2bc}' | '\u{2032}' => true  // Two letters and the prime look like apostrophes.
    else => false
  }
}

fn is_dash(char: Char) -> Bool {
  minus_sign = '\u{2212}'
  char == minus_sign or unicode.category(char) is :dash_punctuation
}
