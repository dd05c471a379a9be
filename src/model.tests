// Compares the commands with a plain model of the spec, which uses none of the program's code.
// There are few titles, volumes and libraries, so that generated lines often meet.
import server/scenarios { CommandResult, run_command, write_file }
import ./main

type Journal = cell | mind
type Owner = brown | duke | rice | yale
type Small = Int where 0 <= it <= 3

data Copy { title: Journal, volume: Small, owner: Owner }
data Pledge { title: Journal, first: Small, length: Small, minimum: Small }

fn lines_of(copies: [Copy]) -> Text {
  copies.map(each => "{each.title.name}\t{each.volume}\t{each.owner.name}\n").join("")
}

fn owners_of(copies: [Copy], title: Journal, volume: Small) -> List<Owner> {
  Owner.all.filter(owner => copies.has(Copy { title, volume, owner }))
}

data Rules { general_minimum: Small, pledges: List<Pledge>, exceptions: List<Pledge> }

fn highest(pledges: [Pledge], title: Journal, volume: Int) -> Small? {
  pledges
    .filter(each => each.title == title and each.first <= volume <= each.first + each.length)
    .map(each => each.minimum)
    .max()
}

fn Rules.minimum(self, title: Journal, volume: Int) -> Int {
  max(
    highest(@exceptions, title, volume) else @general_minimum,
    highest(@pledges, title, volume) else 0,
  )
}

// Writes a file, and returns the option for it. An empty one would be refused, so it's left out.
fn given(option: Str, pledges: [Pledge]) -> Text {
  lines = pledges.map(p => "{p.title.name}\t{p.first}-{p.first + p.length}\t{p.minimum}\n")
  write_file(option, lines.join(""))
  if lines.is_empty() { "" } else { "--{option} {option}" }
}

fn expected_warnings(file: Str, pledges: [Pledge], copies: [Copy]) -> Text {
  var text = ""
  for index, pledge in pledges {
    if copies.all(each => highest([pledge], each.title, each.volume) is none) {
      text.add("lastcopies: {file}:{index + 1}: covers no listed volume\n")
    }
  }

  text
}

fn expected_dump(copies: [Copy]) -> Text {
  var text = ""
  for title in Journal.all {
    for volume in 0..=3 {
      names = owners_of(copies, title, volume).map(owner => "{owner.name}")
      if not names.is_empty() { text.add("{title.name}\t{volume}\t{names.join(",")}\n") }
    }
  }

  text
}

// With four volumes, only the middle two can be in a gap.
fn expected_gaps(copies: [Copy]) -> Text {
  var text = ""
  for title in Journal.all {
    held = copies.filter(each => each.title == title).map(each => Int(each.volume))
    missing = [1, 2].filter(n => not held.has(n) and held.any(h => h < n) and held.any(h => h > n))
    if not missing.is_empty() {
      text.add("{title.name}\t{missing.map(n => "{n}").join("-")}\n")
    }
  }

  text
}

// Takes each copy off the shelf, and puts it back if too few are left.
fn expected_approvals(copies: [Copy], rules: Rules, asked: [Copy]) -> List<Bool> {
  var shelves = copy copies, approvals = List<Bool>()
  for request in asked {
    after = shelves.filter(each => each != request)
    minimum = rules.minimum(request.title, request.volume)
    is_safe =
      shelves.has(request) and owners_of(after, request.title, request.volume).size >= minimum
    if is_safe { shelves = after }
    approvals.push(is_safe)
  }

  approvals
}

test "the commands agree with the model" (
  copies: List<Copy>,
  any_pledges: List<Pledge>,
  any_exceptions: List<Pledge>,
  general_minimum: Small,
  depth: Small,
  first_asked: List<Copy>,
) with scenarios {
  // A promise or an exception for an unknown title is refused, which other tests cover.
  pledges = any_pledges.filter(pledge => copies.any(each => each.title == pledge.title))
  exceptions = any_exceptions.filter(pledge => copies.any(each => each.title == pledge.title))

  // In the end every copy is asked for, so each volume is pushed down to its minimum.
  asked = first_asked + copies
  scenarios.run(main.main, autostart: false, () => {
    write_file("held", lines_of(copies))
    options = "{given("promises", pledges)} {given("exceptions", exceptions)}"
    built = run_command("build held {options} --minimum {general_minimum} --depth {depth} -o reg")
    if copies.is_empty() {
      expect built
        == CommandResult { exit_code: 2, stderr: "lastcopies: held: this input is empty\n" }
      return
    }

    stderr = expected_warnings("promises", pledges, copies)
      + expected_warnings("exceptions", exceptions, copies)
    expect built == CommandResult { stderr }
    expect run_command("dump reg") == CommandResult { stdout: expected_dump(copies) }
    expect run_command("gaps reg") == CommandResult { stdout: expected_gaps(copies) }
    if copies.first() is some(first) {
      expect run_command("gaps reg --library {first.owner.name}")
        == CommandResult { stdout: expected_gaps(copies.filter(each => each.owner == first.owner)) }
    }

    checked = run_command("check reg -", input: lines_of(asked))
    approvals = expected_approvals(copies, Rules { general_minimum, pledges, exceptions }, asked)
    expect checked.stdout.lines().map(line => line.ends_with("\tapproved")) == approvals
    expect checked.exit_code == if approvals.has(false) { 1 } else { 0 }
  })
}
