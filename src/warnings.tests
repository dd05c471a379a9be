// Runs builds that have something to warn of.
import server/scenarios {
  CommandResult, main_host, read_file_bytes, remove_file, run_command, set_disk_fault,
  start_command, wait, write_file,
}
import ./commands { Setup, lowered, refused, said, shortfall, with_register }
import ./main

const held = """
  Cell\t10\tYale,Duke,Brown
  Cell\t1\tBrown,Duke,Yale
  Cell\t2\tDuke,Yale,Brown
  Cell\t11\t
  Nature\t1\tYale,Brown

  """

const build = "build held --minimum 2 -o r"

// `r` has a minimum of 3 for Cell 2, 10 and 11.
const setup = Setup {
  files: [("held", held), ("p", "Cell\t2-20\t3\n")],
  build: "{build} --promises p",
}

test "a build that forgets the promises says how many minimums it has lowered" with scenarios {
  with_register(setup, () => {
    expect run_command(build) == said([lowered(3, 2)])
    expect run_command("who r Cell 2").stdout == "3 copies, minimum 2\nBrown\nDuke\nYale\n"
    expect run_command(build) == CommandResult {}
  })
}

test "a build compares with the register that it replaces, and not the one it began with"
    with scenarios {
  with_register(setup, () => {
    slow = start_command("build - --minimum 3 -o r")
    slow.type_text(held)
    wait(1s)
    expect run_command("build held --minimum 4 -o r") == CommandResult {}
    slow.close_input()
    expect slow.wait_for_exit(1m) == 0
    expect slow.stderr() == "lastcopies: minimums lowered: 5, first \"Cell\" 1\n"
  })
}

test "if several builds at once have the same lower minimum, just one warns" with scenarios {
  with_register(setup, () => simulate(only: [], () => {
    runs = List.filled_by(3, _ => start_command(build))
    for process in runs { expect process.wait_for_exit(10m) == 0 }
    expect runs.map(process => process.stderr()).join("")
      == "lastcopies: minimums lowered: 3, first \"Cell\" 2\n"
  }))
}

fn uncovering(place: Str) -> Text { "{place}: covers no listed volume" }

test "a promise or an exception that covers no listed volume is named" with scenarios {
  with_register(setup, () => {
    write_file("p", "Cell\t2-20\t3\nCell\t1974-1980\t3\n")
    write_file("e", "Cell\t2\t1\n\nCell\t3-9\t1\nNature\t*\t4\n")
    expect run_command("{build} --promises p") == said([uncovering("p:2")])
    expect run_command("{build} --exceptions e") == said([uncovering("e:3"), lowered(3, 2)])
    expect run_command("who r Cell 2").stdout == "3 copies, minimum 1\nBrown\nDuke\nYale\n"
    expect run_command("{build} --exceptions e --promises p")
      == said([uncovering("p:2"), uncovering("e:3")])
    expect run_command("who r Cell 2").stdout == "3 copies, minimum 3\nBrown\nDuke\nYale\n"
  })
}

test "a file's name can't make a warning pass for a request" with scenarios {
  with_register(setup, () => {
    write_file("p\tCell\t1\tYale\n", "Cell\t*\t3\nCell\t99\t3\n")
    expect run_command("{build} --promises 'p\tCell\t1\tYale\n'")
      == said([uncovering(`p\u{9}Cell\u{9}1\u{9}Yale\x0a:2`)])
  })
}

// This build has a warning of each kind.
const risky_build = "build held --minimum 2 --promises risky -o r"

const its_warnings: List<Text> = [
  "risky:2: covers no listed volume",
  lowered(3, 2),
  shortfall(3, "Cell\t1\tYale"),
]

fn with_risks(scene: fn()) {
  with_register(setup, () => {
    expect run_command("withdraw r -", input: "Cell\t1\tYale\n").exit_code == 0
    write_file("risky", "Cell\t1\t3\nCell\t12-20\t3\n")
    scene()
  })
}

test "the warnings come in order" with scenarios {
  with_risks(() => { expect run_command(risky_build) == said(its_warnings) })
}

test "a refused build prints no warning" with scenarios {
  with_risks(() => {
    write_file("e", "Mind\t1\t1\n")
    expect run_command("{risky_build} --exceptions e")
      == refused("e:1: the holdings have no title \"Mind\"")

    write_file("held", "{held}Cell\t1\tDUKE\n")
    expect run_command(risky_build)
      == refused("held:6: \"DUKE\" and \"Duke\" look like one library, so spell them alike")

    write_file("held", held.replace("Yale", "Rice"))
    advice = "so correct the name or cancel its pending withdrawals"
    expect run_command(risky_build) == refused("the holdings have no library \"Yale\", {advice}")
  })
}

const disk_error = "r: the system reported an error"
const may_have_changed = ", and the register may have changed"

test "a build says so if the disk fails once its register is in place, and warns" with scenarios {
  with_risks(() => {
    set_disk_fault(:error_after(0))
    expect run_command(risky_build) == refused(disk_error)
    set_disk_fault(:ok)
    expect run_command("who r Cell 2").stdout.starts_with("3 copies, minimum 3\n")

    set_disk_fault(:error_after(1))
    expect run_command(risky_build)
      == said(its_warnings + [disk_error + may_have_changed], exit_code: 2)
    set_disk_fault(:ok)
    expect run_command("who r Cell 2").stdout.starts_with("3 copies, minimum 2\n")
  })
}

// Every way to change `r`, and how many of `its_warnings` each has.
table Changer      | command: Str   | input: Str          | warning_count: Size {
  rebuild          | risky_build    | ""                  | 3
  first_build      | risky_build    | ""                  | 1
  build_over_empty | risky_build    | ""                  | 1
  withdraw         | "withdraw r -" | "Nature\t1\tDuke\n" | 0
  cancel           | "cancel r -"   | "Cell\t1\tYale\n"   | 0
}

// No command makes as many file calls as this.
const enough_calls = 90

test "wherever the disk fails, the register is as it was or the command says otherwise"
    with scenarios {
  set_time_limit(120s)

  // The disk fails just once, or from then on.
  (changer, failure_count) = (each(Changer.all), each(1, enough_calls))
  with_risks(() => {
    write_file("held", "{held}Nature\t1\tDuke\n")
    expect run_command("{build} --promises p") == CommandResult {}
    before = match changer {
      :first_build => none
      :build_over_empty => some(List<u8>())
      else => read_file_bytes("r")
    }

    for good_calls in 0..=enough_calls {
      write_file("r", before else [])
      if before is none { remove_file("r") }

      failures = [good_calls] + List.filled(failure_count - 1, 0)
      main_host().edit_disk(disk => { disk.failing_calls = failures })
      ended = run_command(changer.command, input: changer.input)
      main_host().edit_disk(disk => { disk.failing_calls = [] })

      warnings = its_warnings[..changer.warning_count]
      if ended.exit_code == 0 or good_calls == enough_calls {
        expect (ended.exit_code, ended.stderr) == (0, said(warnings).stderr)
        expect read_file_bytes("r") != before
      } else if ended.stderr.ends_with("{may_have_changed}\n") {
        expect ended == said(warnings + [disk_error + may_have_changed], exit_code: 2)

        // If the disk still answers, a failure that changed nothing isn't reported like this.
        expect failure_count > 1 or read_file_bytes("r") != before
      } else {
        expect (ended.exit_code, ended.stdout, ended.stderr.lines().size) == (2, "", 1)
        expect (good_calls, read_file_bytes("r") == before) == (good_calls, true)
      }
    }
  })
}

// Both lists are in `dump`'s order.
table Journal  | text: Str {
  cell         | "Cell"
  cell_reports | "Cell \"Reports\""
  etudes       | "\u{c9}tudes"
}

table Volume | number: Int {
  lowest     | 0
  nine       | 9
  ten        | 10
  highest    | 4_294_967_295
}

type Small = Int where 0 <= it <= 3

data Listing { title: Journal, volume: Volume, is_held: Bool }
data Pledge { title: Journal, ends: (Volume, Volume), minimum: Small }

fn Pledge.range(self) -> (Int, Int) {
  (min(@ends.0.number, @ends.1.number), max(@ends.0.number, @ends.1.number))
}

fn Pledge.line(self) -> Text { "{@title.text}\t{@range().0}-{@range().1}\t{@minimum}\n" }

type Listings = List<Listing> where it.size > 0

data Build { listings: Listings, minimum: Small, promises: List<Pledge>, exceptions: List<Pledge> }

// Each option that's given, with the lines of its file. One for an unknown title would be refused.
fn Build.options(self) -> List<(Text, List<Pledge>)> {
  var options = List<(Text, List<Pledge>)>()
  for (option, pledges) in [("promises", @promises), ("exceptions", @exceptions)] {
    known = pledges.filter(pledge => @listings.any(each => each.title == pledge.title))
    if not known.is_empty() { options.push((option, known)) }
  }

  options
}

fn Build.run(self) -> CommandResult {
  var held_lines = "", arguments = "build held --minimum {@minimum} -o r"
  for each in @listings {
    owners = if each.is_held { "Duke,Yale" } else { "" }
    held_lines.add("{each.title.text}\t{each.volume.number}\t{owners}\n")
  }

  write_file("held", held_lines)
  for (option, pledges) in @options() {
    write_file(option, pledges.map(pledge => pledge.line()).join(""))
    arguments.add(" --{option} {option}")
  }

  run_command(arguments)
}

// The warnings for the lines that cover nothing.
fn Build.uncovering(self) -> List<Text> {
  var lines = List<Text>()
  for (option, pledges) in @options() {
    for index, pledge in pledges {
      (first, last) = pledge.range()
      own = @listings.filter(each => each.title == pledge.title)
      if not own.any(each => first <= each.volume.number <= last) {
        lines.push(uncovering("{option}:{index + 1}"))
      }
    }
  }

  lines
}

// Asks `who` for the minimum of each volume that's in the register, in `dump`'s order.
fn minimums() -> Map<Text, Int> {
  var found = Map<Text, Int>()
  for line in run_command("dump r").stdout.lines() {
    [title, volume, _] = line.split('\t').list() else panic("not a line of holdings")
    answer = run_command("who r '{title}' {volume}").stdout
    found["\"{title}\" {volume}"] = answer.words().get(3)?.to_int() else panic("no minimum")
  }

  found
}

// The warning that's owed for a change from these minimums to those, if any is.
fn owed_warning(before: Map<Text, Int>, after: Map<Text, Int>) -> List<Text> {
  volumes = after.keys().filter(volume => before.get(volume) is some(was) and after[volume] < was)
  first = volumes.first() else return []
  ["minimums lowered: {volumes.size}, first {first}"]
}

test "a build tells of just the minimums that it has lowered, for whatever reason" (
  builds: [Build; 3],
) with scenarios {
  scenarios.run(main.main, autostart: false, () => {
    var before = Map<Text, Int>()
    for each in builds {
      built = each.run()
      after = minimums()
      expect built == said(each.uncovering() + owed_warning(before, after))
      before = after
    }
  })
}
