// Libraries type the same name in different ways. However they do, it mustn't become two names.

import ./holdings

// The parts that a name is made of, and some ways to type each.
type Piece = word | accented | space

fn Piece.typings(self) -> List<Text> {
  match self {
    :word => ["Yale", "YALE", "yale", "Ya\u{ad}le", "Yale\u{200b}", "\u{2060}Yale"]
    :accented => ["\u{e9}", "e\u{301}", "\u{c9}", "E\u{301}"]
    :space => [" ", "  ", "\u{a0}", "\u{2009} ", "\u{3000}"]
  }
}

// One piece of a name, and how each of two lines types it.
data Typed { piece: Piece, first: u8, second: u8 }

fn Piece.typed(self, choice: u8) -> Text { @typings()[Int(choice) % @typings().size] }

type Role = title | library

// Returns how many titles or libraries these names make, or why they're refused.
fn outcome(role: Role, names: [Text]) -> Text {
  var reader = holdings.Reader.new()
  for name in names {
    line = if role is :title { "{name}\t1\tDuke" } else { "Cell\t1\t{name}" }
    reader.add_line(line) catch e { return e.reason }
  }

  held = reader.finish()
  "{if role is :title { held.titles.size } else { held.libraries.size }}"
}

fn is_refused_as_one(role: Role, first: Str, second: Str) -> Bool {
  outcome(role, [first, second]).ends_with("look like one {role.name}, so spell them alike")
}

test "one name never becomes two, and two never become one" (role: Role, pieces: List<Typed>) {
  first = "The{pieces.map(each => each.piece.typed(each.first)).join("")}"
  second = "The{pieces.map(each => each.piece.typed(each.second)).join("")}"
  if first.trim() == second.trim() {
    expect outcome(role, [first, second]) == "1"
  } else {
    expect is_refused_as_one(role, first, second)
  }

  expect outcome(role, [first, "{second}s", first]) == "2"
}
