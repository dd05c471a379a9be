// Notices a name that has been typed in two ways. One library under two spellings would count as
// two copies, and a title's second spelling would be without its promises.

import unicode
import ./fields { BadLine }

// The titles so far, or the libraries.
pub type Spellings { by_appearance: Map<Text, Text> = Map() }

pub fn Spellings.new() -> Spellings { Spellings {} }

// Takes a name that hasn't been seen before. `what` is "title" or "library".
pub fn Spellings.add(edit self, name: Str, what: Str) {
  if @by_appearance.put(appearance(name), name) is some(other) {
    fail BadLine { reason: "\"{name}\" and \"{other}\" look like one {what}, so spell them alike" }
  }
}

// Returns a key that ignores case, spacing, invisible characters and how an accent was typed.
fn appearance(name: Str) -> Text {
  var visible = ""
  for char in name.chars {
    if not unicode.is_default_ignorable(char) { visible.push_char(char) }
  }

  unicode.name_key(unicode.words(visible).join(" "))
}
