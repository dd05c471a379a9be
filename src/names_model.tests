// Compares the names that a build refuses with a plain model, which uses none of the program's
// code.
import server/scenarios { CommandResult, read_file_bytes, run_command, write_file }
import ./main

// Names that mean the same are spellings of one another.
table Name  | text: Str    | meaning: Int {
  yale      | "Yale"       | 0
  capitals  | "YALE"       | 0
  invisible | "Ya\u{ad}le" | 0
  yale_univ | "Yale Univ"  | 1
  duke      | "Duke"       | 2
}

type Owners = List<Name> where it.size <= 3
type Few<T> = List<T> where 1 <= it.size <= 4

// The titles have the same names as the libraries, but neither clashes with the other.
data Listing { title: Name, owners: Owners }

fn text_of(listings: [Listing]) -> Text {
  listings
    .map(each => "{each.title.text}\t1\t{each.owners.map(owner => owner.text).join(",")}\n")
    .join("")
}

// The names so far, and what has been said of them.
data Model { titles: List<Name> = [], libraries: List<Name> = [], stderr: Text = "" }

fn Model.say(edit self, place: Str, message: Str) {
  @stderr.add("lastcopies: {place}: {message}\n")
}

fn first_spelling(name: Name, earlier: [Name]) -> Name? {
  earlier.first_where(each => each.meaning == name.meaning)
}

fn Model.spell(edit self, place: Str, name: Name, kind: Str) {
  earlier = if kind == "title" { @titles } else { @libraries }
  if not earlier.has(name) and first_spelling(name, earlier) is some(first) {
    @say(place, "\"{name.text}\" and \"{first.text}\" look like one {kind}, so spell them alike")
  }

  if kind == "title" { @titles.push(name) } else { @libraries.push(name) }
}

fn Model.read(edit self, file: Str, listings: [Listing], members: List<Name>?) {
  for index, listing in listings {
    place = "{file}:{index + 1}"
    @spell(place, listing.title, "title")
    for owner in listing.owners {
      list = members else {
        @spell(place, owner, "library")
        continue
      }

      if @libraries.has(owner) { continue }
      @libraries.push(owner)
      hint = if first_spelling(owner, list) is some(own) {
        ", which spells it \"{own.text}\""
      } else {
        ""
      }

      @say(place, "\"{owner.text}\" isn't on the list of members{hint}")
    }
  }
}

test "a build reports just the model's names, and a list doesn't change the register" (
  members: Few<Name>?,
  first: Few<Listing>,
  second: Few<Listing>,
) with scenarios {
  var model = Model {}
  for index, member in members else [] { model.spell("members:{index + 1}", member, "library") }
  model.read("first", first, members)
  model.read("second", second, members)

  scenarios.run(main.main, autostart: false, () => {
    write_file("members", (members else []).map(member => "{member.text}\n").join(""))
    write_file("first", text_of(first))
    write_file("second", text_of(second))
    option = if members is none { "" } else { "--members members" }
    built = run_command("build first second {option} --minimum 1 -o reg")
    if model.stderr.is_empty() {
      expect built == CommandResult {}
      expect run_command("build first second --minimum 1 -o plain") == CommandResult {}
      expect read_file_bytes("reg") == read_file_bytes("plain")
    } else {
      expect built == CommandResult { exit_code: 2, stderr: model.stderr }
      expect read_file_bytes("reg") is none
    }
  })
}
