// Checks the two ends that the proofs leave out: how lines are read, and all that's printed. Like
// model.tests it uses none of the program's code, but its input is untidy and its answers are
// exact.
import server/scenarios { CommandResult, run_command, write_file }
import ./main

// Both lists are in the order of their bytes, and each has a name that starts another.
table Journal   | text: Str {
  cell          | "Cell"
  cell_research | "Cell Research"
}

table Owner | text: Str {
  duke      | "Duke"
  duke_law  | "Duke Law"
  yale      | "Yale"
  ecole     | "\u{c9}cole"
}

table Volume   | number: Int {
  lowest       | 0
  one          | 1
  two          | 2
  ten          | 10
  next_highest | 4_294_967_294
  highest      | 4_294_967_295
}

table Style | start: Str | space: Str | zeros: Str | end: Str {
  tidy      | ""         | ""         | ""         | "\n"
  padded    | ""         | " "        | "00"       | "\n \n"
  windows   | "\u{feff}" | ""         | ""         | "\r\n"
}

type Small = Int where 0 <= it <= 3
type Owners = List<Owner> where it.size <= 5

data Listing {
  title: Journal,
  volume: Volume,
  owners: Owners,
  style: Style,
  is_in_second_file: Bool,
}

data Pledge { title: Journal, covers: Covers, minimum: Small, style: Style }
type Covers = all | one(Volume) | between(Volume, Volume)
data Ask { title: Journal, volume: Volume, owner: Owner, style: Style }

fn Style.line(self, fields: [Text]) -> Text {
  "{@start}{fields.map(field => "{@space}{field}{@space}").join("\t")}{@end}"
}

fn Listing.line(self) -> Text {
  names = @owners.map(owner => owner.text).join("{@style.space},{@style.space}")
  @style.line([@title.text, "{@style.zeros}{@volume.number}", names])
}

fn Pledge.range(self) -> (Int, Int) {
  match @covers {
    :all => (0, Volume.highest.number)
    :one(volume) => (volume.number, volume.number)
    :between(a, b) => (min(a.number, b.number), max(a.number, b.number))
  }
}

fn Pledge.line(self) -> Text {
  (first, last) = @range()
  volumes: Text = match @covers {
    :all => "*"
    :one(_) => "{first}"
    :between(_, _) => "{first}{@style.space}-{@style.space}{last}"
  }

  @style.line([@title.text, volumes, "{@style.zeros}{@minimum}"])
}

fn Ask.line(self) -> Text {
  @style.line([@title.text, "{@style.zeros}{@volume.number}", @owner.text])
}

data Consortium {
  listings: List<Listing>,
  pledges: List<Pledge>,
  exceptions: List<Pledge>,
  general_minimum: Small,
}

// Returns none if the volume isn't listed.
fn Consortium.owners(self, title: Journal, volume: Volume) -> List<Owner>? {
  own = @listings.filter(each => each.title == title and each.volume == volume)
  if own.is_empty() { return none }
  Owner.all.filter(owner => own.any(each => each.owners.has(owner)))
}

fn Pledge.applies_to(self, title: Journal, volume: Volume) -> Bool {
  (first, last) = @range()
  @title == title and first <= volume.number <= last
}

fn Consortium.minimum(self, title: Journal, volume: Volume) -> Int {
  own = @exceptions.filter(each => each.applies_to(title, volume))
  var minimum = Int(own.map(each => each.minimum).max() else @general_minimum)
  for pledge in @pledges {
    if pledge.applies_to(title, volume) { minimum = max(minimum, pledge.minimum) }
  }

  minimum
}

// What a build says of one file of promises or exceptions.
fn Consortium.warnings(self, file: Str, pledges: [Pledge]) -> Text {
  var text = "", line_number = 1
  for pledge in pledges {
    if not @listings.any(each => pledge.applies_to(each.title, each.volume)) {
      text.add("lastcopies: {file}:{line_number}: covers no listed volume\n")
    }

    line_number += pledge.line().count("\n")
  }

  text
}

fn Consortium.has(self, owner: Owner) -> Bool { @listings.any(each => each.owners.has(owner)) }

fn Consortium.dump(self) -> Text {
  var text = ""
  for title in Journal.all {
    for volume in Volume.all {
      owners = @owners(title, volume) else continue
      text.add("{title.text}\t{volume.number}\t{owners.map(owner => owner.text).join(",")}\n")
    }
  }

  text
}

fn Consortium.who(self, title: Journal, volume: Volume) -> Text? {
  (owners, minimum) = (try @owners(title, volume), @minimum(title, volume))
  noun = if owners.size == 1 { "copy" } else { "copies" }
  warning = if owners.size < minimum { " (below the minimum)" } else { "" }
  names = owners.map(owner => "{owner.text}\n").join("")
  "{owners.size} {noun}, minimum {minimum}{warning}\n{names}"
}

fn Consortium.gaps(self, library: Owner?) -> Text {
  var text = ""
  for title in Journal.all {
    listed = Volume.all.filter(volume => @owners(title, volume) is not none)
    var edges = listed
      .filter(
        volume => (@owners(title, volume) else []).any(owner => owner == (library else owner))
      )
      .map(volume => volume.number)

    // The consortium's run is treated as if a volume were held just beyond each end.
    if library is none and not listed.is_empty() {
      edges = [listed[0].number - 1] + edges + [listed[listed.size - 1].number + 1]
    }

    var ranges = List<Text>()
    for i in 1..edges.size {
      (first, last) = (edges[i - 1] + 1, edges[i] - 1)
      if first == last { ranges.push("{first}") }
      if first < last { ranges.push("{first}-{last}") }
    }

    if not ranges.is_empty() { text.add("{title.text}\t{ranges.join(",")}\n") }
  }

  text
}

fn Consortium.refusal(self, ask: Ask, approved: [Ask]) -> Text? {
  owners = @owners(ask.title, ask.volume) else return "the register has no such volume"
  if not @has(ask.owner) { return "the register has no such library" }
  if not owners.has(ask.owner) { return "the library doesn't hold it" }

  gone = approved.filter(each => each.title == ask.title and each.volume == ask.volume)
  if gone.any(each => each.owner == ask.owner) { return "it was approved on an earlier line" }
  minimum = @minimum(ask.title, ask.volume)
  if owners.size - gone.size > minimum { none } else { "it's needed for the minimum of {minimum}" }
}

fn Consortium.check(self, asks: [Ask]) -> CommandResult {
  var approved = List<Ask>(), stdout = ""
  for ask in asks {
    stdout.add("{ask.title.text}\t{ask.volume.number}\t{ask.owner.text}\t")
    if @refusal(ask, approved) is some(reason) {
      stdout.add("refused\t{reason}\n")
    } else {
      approved.push(ask)
      stdout.add("approved\n")
    }
  }

  CommandResult { exit_code: if approved.size == asks.size { 0 } else { 1 }, stdout }
}

// Writes a file, and returns the arguments for it. An empty one would be refused, so it's left out.
fn given(option: Str, file: Str, lines: [Text]) -> Text {
  write_file(file, lines.join(""))
  if lines.is_empty() { "" } else { "{option} {file}" }
}

type Listings = List<Listing> where it.size > 0

test "untidy files give exactly the model's output" (
  listings: Listings,
  any_pledges: List<Pledge>,
  any_exceptions: List<Pledge>,
  general_minimum: Small,
  first_asks: List<Ask>,
  library: Owner,
) with scenarios {
  // A promise or an exception for an unknown title is refused, which other tests cover.
  pledges = any_pledges.filter(pledge => listings.any(each => each.title == pledge.title))
  exceptions = any_exceptions.filter(pledge => listings.any(each => each.title == pledge.title))
  model = Consortium { listings, pledges, exceptions, general_minimum }
  asks = first_asks + listings.flat_map(each => each.owners.map(owner => Ask {
    title: each.title,
    volume: each.volume,
    owner,
    style: each.style,
  }))

  scenarios.run(main.main, autostart: false, () => {
    first = listings.filter(each => not each.is_in_second_file).map(each => each.line())
    second = listings.filter(each => each.is_in_second_file).map(each => each.line())
    inputs = [
      given("", "first", first),
      given("", "second", second),
      given("--promises", "promised", pledges.map(pledge => pledge.line())),
      given("--exceptions", "excepted", exceptions.map(pledge => pledge.line())),
    ]

    stderr = model.warnings("promised", pledges) + model.warnings("excepted", exceptions)
    expect run_command("build {inputs.join(" ")} --minimum {general_minimum} -o reg")
      == CommandResult { stderr }

    expect run_command("dump reg") == CommandResult { stdout: model.dump() }
    expect run_command("gaps reg") == CommandResult { stdout: model.gaps(none) }
    own_gaps = run_command("gaps reg --library '{library.text}'")
    expect (own_gaps.stdout, own_gaps.exit_code == 0) == (model.gaps(library), model.has(library))
    for ask in first_asks.first_items(2) + asks.last_items(1) {
      found = run_command("who reg '{ask.title.text}' {ask.volume.number}")
      expected = model.who(ask.title, ask.volume)
      expect (found.stdout, found.exit_code)
        == (expected else "", if expected is none { 1 } else { 0 })
    }

    expect run_command("check reg -", input: asks.map(ask => ask.line()).join(""))
      == model.check(asks)
  })
}
