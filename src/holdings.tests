import ./samples { holdings_of }

fn described(holdings: Holdings) -> List<Text> {
  holdings.titles.flat_map(title => title.volumes.map(volume => {
    names = holdings.sets.owners(volume.set).map(owner => holdings.libraries[owner].utf8_lossy())
    "{title.name.utf8_lossy()} {volume.number}: set {volume.set} = {names.join("+")}"
  }))
}

test "volumes with the same owners share a set, however they were listed" {
  holdings = holdings_of([
    "Nature\t10\tYale, Brown",
    "Cell\t1\tYale",
    "Nature\t9\tYale",
    " Nature \t 09 \tBrown,Yale,Brown",
    "Nature\t11\t",
    "Nature\t12\tYale",
  ])

  expect described(holdings) == [
    "Cell 1: set 0 = Yale",
    "Nature 9: set 1 = Brown+Yale",
    "Nature 10: set 1 = Brown+Yale",
    "Nature 11: set 2 = ",
    "Nature 12: set 0 = Yale",
  ]

  expect holdings.sets.size() == 3
}

fn reason_for(line: [u8]) -> Text {
  var reader = Reader.new(), complaints = ""
  reader.add_line(line, reason => complaints.add(reason)) catch e { return e.reason }
  if reader.vetting.has_wrong_names { complaints } else { "accepted" }
}

test "a bad line is refused with its reason" {
  expect reason_for(each("Cell\t1", "Cell\t1\tYale\tBrown"))
    == "expected three fields with tabs between them: title, volume and owners"
  expect reason_for("Cell\t{each("", "-1", "+1", "1a", "4294967296")}\tYale")
    == "the volume has to be a whole number from 0 to 4294967295"
  expect reason_for("Cell\t4294967295\tYale") == "accepted"
  expect reason_for("\t1\tYale") == "the title is empty"
  expect reason_for("Cell\t1\tYale,") == "the library's name is empty"
  expect reason_for("Ce\u{1b}ll\t1\tYale") == "the title has a control character"
  expect reason_for(" \u{feff}Cell\t1\tYale") == "the title has a byte-order mark in it"
  expect reason_for(concat([[0xff], "\t1\tYale"])) == "the title isn't UTF-8"
}

test "one library can't count twice under two spellings" {
  expect reason_for("Cell\t1\tYale,YALE")
    == "\"YALE\" and \"Yale\" look like one library, so spell them alike"
  expect reason_for("Cell\t1\tQu\u{e9}bec,Que\u{301}bec").contains("look like one library")

  spelling =
    each("New  York", "New\u{a0}York", "New York\u{200b}", "New Y\u{ad}ork", "\u{2060} New York")
  expect reason_for("Cell\t1\tNew York,{spelling}").contains("look like one library")
}

test "nor with other punctuation, in wide letters or in Turkish capitals" {
  owner_names = each(
    "King's,King\u{2019}s",
    "Urbana-Champaign,Urbana\u{2013}Champaign",
    "Yale,\"Yale\"",
    "MIT,\u{ff2d}\u{ff29}\u{ff34}",
    "Bilkent,B\u{130}LKENT",
  )

  expect reason_for("Cell\t1\t{owner_names}").contains("look like one library")
}

test "a name with nothing to see in it isn't an owner" {
  blank = each("\u{a0}", "\u{200b}", "\"\"")
  expect reason_for("Cell\t1\t{each("", "Yale,")}{blank}") == "the library's name is empty"
  expect reason_for("{blank}\t1\tYale") == "the title is empty"
}

test "a name that's quoted to keep its comma isn't two owners" {
  expect reason_for("Cell\t1\t{each("", "Yale,")}\"University of California, Berkeley\"")
    == "commas separate the owners even between quotes, so take the quotes out"
}

test "libraries whose names look different stay apart" {
  expect reason_for("Cell\t1\tNew York,Newyork,New York 2,Quebec,Qu\u{e9}bec") == "accepted"
}

type Digit = Int where 0 <= it <= 9

test "a number is an owner just if it's a member, or has more than digits in it" (
  first: Digit,
  more: List<Digit>,
  is_listed: Bool,
) {
  digits = "{first}{more.map(digit => "{digit}").join("")}"
  for name in [digits, "L{digits}", "{digits} 1", "{digits}.5", "-{digits}", "{digits}\u{663}"] {
    var vetting = if is_listed { Vetting.with_list() } else { Vetting.without_list() }
    if is_listed {
      for member in ["Yale", name] { vetting.add_member(member, reason => panic("{reason}")) }
    }

    var reader = Reader.new(vetting), is_accepted = true
    reader.add_line("1984\t1\tYale, {name}", _ => { is_accepted = false }) catch _ {
      is_accepted = false
    }

    expect is_accepted == (is_listed or name != digits)
  }
}
