// Libraries type the same name in different ways. However they do, it mustn't become two names.

import unicode
import ./holdings

// The parts that a name is made of, and some ways to type each.
type Piece = word | accented | space | apostrophe | dash | quoted | dotted | dotless

fn Piece.typings(self) -> List<Text> {
  match self {
    :word => ["Yale", "YALE", "yale", "Ya\u{ad}le", "Yale\u{200b}", "\u{2060}Yale"]
    :accented => ["\u{e9}", "e\u{301}", "\u{c9}", "E\u{301}"]
    :space => [" ", "  ", "\u{a0}", "\u{2009} ", "\u{3000}"]
    :apostrophe => [
      "'s",
      "\u{2019}s",
      "\u{2018}s",
      "\u{2bc}s",
      "\u{2bb}s",
      "\u{2032}s",
      "`s",
      "\u{b4}s",
    ]
    :dash => ["-", "\u{2010}", "\u{2011}", "\u{2013}", "\u{2014}", "\u{2212}"]
    :quoted => ["Law", "\"Law\"", "\"\"Law\"\"", "\u{201c}Law\u{201d}", "\u{ab}Law\u{bb}"]
    :dotted => ["i", "\u{130}", "I\u{307}"]
    :dotless => ["\u{131}", "I"]
  }
}

// One piece of a name, and how each of two lines types it.
data Typed { piece: Piece, first: u8, second: u8 }

fn Piece.typed(self, choice: u8) -> Text { @typings()[Int(choice) % @typings().size] }

type Role = title | library

// Returns how many titles or libraries these names make, or why they're refused.
fn outcome(role: Role, names: [Text]) -> Text {
  var reader = holdings.Reader.new(), complaints = ""
  for name in names {
    line = if role is :title { "{name}\t1\tDuke" } else { "Cell\t1\t{name}" }
    reader.add_line(line, reason => complaints.add(reason)) catch e { return e.reason }
    if reader.vetting.has_wrong_names { return complaints }
  }

  held = reader.finish()
  "{if role is :title { held.titles.size } else { held.libraries.size }}"
}

fn is_refused_as_one(role: Role, first: Str, second: Str) -> Bool {
  outcome(role, [first, second]).ends_with("look like one {role.name}, so spell them alike")
}

test "one name never becomes two, and two never become one" (role: Role, pieces: List<Typed>) {
  first = "The{pieces.map(each => each.piece.typed(each.first)).join("")}"
  second = "The{pieces.map(each => each.piece.typed(each.second)).join("")}"
  if first.trim() == second.trim() {
    expect outcome(role, [first, second]) == "1"
  } else {
    expect is_refused_as_one(role, first, second)
  }

  expect outcome(role, [first, "{second}s", first]) == "2"
}

test "no other form that Unicode has for a character makes a second library" {
  for code in 0..=0x1ffff {
    char = Char.of(u32(code)) else continue

    // A name can't have these at all.
    if char.is_unsafe_to_print() or char is ',' | '\u{feff}' { continue }

    name = "a{char}a"
    for form in [unicode.upper(name), unicode.lower(name), unicode.nfd(name), unicode.nfkc(name)] {
      // A comma separates two libraries.
      if form == name or form.has(',') { continue }
      expect (code, is_refused_as_one(:library, name, form)) == (code, true)
    }
  }
}

// The first and last code of each range that NOTES.md adds to Unicode's quotation marks.
const other_marks: List<Int> = [
  0x60, 0x60, 0xb4, 0xb4, 0x2b9, 0x2bf, 0x2ee, 0x2ee, 0x55a, 0x55a, 0x5f3, 0x5f4, 0x7f4, 0x7f5,
  0x2032, 0x2032, 0x2035, 0x2035, 0x275b, 0x2760, 0x276e, 0x276f, 0xa78b, 0xa78c, 0x1f676, 0x1f678,
]

fn all_marks() -> List<Text> {
  ranges = (unicode.property_ranges("Quotation_Mark") else panic("no such property")) + other_marks
  var marks = List<Text>()
  for range in ranges.chunks(2) {
    for code in range[0]..=range[1] {
      marks.push("{Char.of(u32(code)) else panic("no character")}")
    }
  }

  marks
}

test "no apostrophe or quotation mark makes a name of its own" {
  (role, marks) = (each(Role.all), all_marks())
  for mark in marks {
    for other in marks + [""] {
      expect (mark, other, is_refused_as_one(role, "Gor{mark}kii", "Gor{other}kii"))
        == (mark, other, mark != other)
    }

    expect (mark, is_refused_as_one(role, "{mark}Merkur{mark}", "Merkur")) == (mark, true)
    expect (mark, outcome(role, [mark]).ends_with("is empty")) == (mark, true)
  }
}

test "no other visible character is ignored" {
  marks = all_marks().map(mark => unicode.nfkd(mark))
  for code in 0..=0x1ffff {
    char = Char.of(u32(code)) else continue
    if appearance("a{char}a") != appearance("aa") { continue }

    // A double prime, for one, is two marks.
    plain = unicode.nfkd("{char}")
    is_marks = marks.any(mark => plain.replace(mark, "").is_empty())
    expect (code, is_marks or unicode.is_default_ignorable(char)) == (code, true)
  }
}

// How a program that exports a table may write a cell.
type Export = bare | quoted | quoted_if_needed | padded

fn Export.cell(self, text: Str) -> Text {
  quoted = "\"{text.replace("\"", "\"\"")}\""
  match self {
    :bare => text
    :quoted => quoted
    :quoted_if_needed => if text.has(',') or text.has('"') { quoted } else { text }
    :padded => "\u{a0}{text}\u{200b}"
  }
}

table Member   | text: Str {
  plain        | "Yale"
  starts_quote | "\"Carol I\" Library"
  ends_quote   | "Biblioteca \"Rostoni\""
  one_quote    | "\u{5e2}\"\u{5e9} Wiener"
  has_comma    | "California, Berkeley"
}

test "an exported line gives a copy for each real owner, or is refused" (
  members: Set<Member>,
  each_name: Export,
  whole_field: Export,
) {
  // With no quotes around it, a name that has a comma can't be told from two names.
  cells = members.map(member => match (member, each_name) {
    (:has_comma, :bare | :padded) => Export.quoted.cell(member.text)
    else => each_name.cell(member.text)
  })

  var reader = holdings.Reader.new()
  reader.add_line(
    "Cell\t1\t{whole_field.cell(cells.join(","))}",
    reason => panic("{reason}"),
  ) catch _ {
    expect each_name is not :bare or whole_field is not :bare or members.has(:has_comma)
    return
  }

  expect reader.finish().libraries.size == members.size
}
