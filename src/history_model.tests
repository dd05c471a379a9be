// Compares a series of builds, withdrawals and cancellations with a plain model of the records,
// which uses none of the program's code.
import server/scenarios { CommandResult, run_command, write_file }
import ./main

// These are in the order that the commands list them, and each has a name that starts another.
type Journal = cell | cell_reports
type Owner = duke | duke_law | yale

table Volume | number: Int {
  two        | 2
  three      | 3
  ten        | 10
}

type Minimum = Int where 0 <= it <= 2

data Copy { title: Journal, volume: Volume, owner: Owner }

fn Copy.line(self) -> Text { "{@title.name}\t{@volume.number}\t{@owner.name}" }

fn lines_of(copies: [Copy]) -> Text { copies.map(each => "{each.line()}\n").join("") }

fn all_copies() -> List<Copy> {
  Journal.all.flat_map(title => Volume.all.flat_map(volume => Owner.all.map(owner => Copy {
    title,
    volume,
    owner,
  })))
}

// One volume of one title has a minimum of its own.
data Exception { title: Journal, volume: Volume, minimum: Minimum }

// An export lists every copy but these, so that most requests are for one that's held.
data Export {
  lost: List<Copy>,
  lost_title: Journal?,
  lost_owner: Owner?,
  minimum: Minimum,
  exception: Exception?,
  has_members: Bool,
}

fn Export.copies(self) -> List<Copy> {
  all_copies()
    .filter(each => not @lost.has(each) and each.title != @lost_title and each.owner != @lost_owner)
}

type Step = build(Export) | withdraw(List<Copy>) | cancel(List<Copy>)
type Steps = List<Step> where it.size <= 6

data Model {
  listed: List<Copy>,
  minimum: Int,
  exception: Exception? = none,
  recorded: List<Copy> = [],
}

fn Model.minimum_for(self, held: Copy) -> Int {
  if @exception is some(own) and own.title == held.title and own.volume == held.volume {
    return own.minimum
  }

  @minimum
}

fn Model.records(self) -> List<Copy> { all_copies().filter(each => @recorded.has(each)) }

fn Model.pending(self) -> List<Copy> { @records().filter(each => @listed.has(each)) }

fn Model.has_volume(self, title: Journal, volume: Volume) -> Bool {
  @listed.any(each => each.title == title and each.volume == volume)
}

fn Model.holders(self, title: Journal, volume: Volume) -> List<Owner> {
  Owner.all.filter(owner => {
    own = Copy { title, volume, owner }
    @listed.has(own) and not @recorded.has(own)
  })
}

fn Model.build(edit self, export: Export) -> CommandResult {
  listed = export.copies()
  if listed.is_empty() {
    return CommandResult { exit_code: 2, stderr: "lastcopies: held: this input is empty\n" }
  }

  if export.exception is some(own) and not listed.any(each => each.title == own.title) {
    stderr = "lastcopies: excepted:1: the holdings have no title \"{own.title.name}\"\n"
    return CommandResult { exit_code: 2, stderr }
  }

  var lost = List<Text>()
  for title in Journal.all {
    if @pending().any(each => each.title == title) and not listed.any(each => each.title == title) {
      lost.push("title \"{title.name}\"")
    }
  }

  for owner in Owner.all {
    is_known = export.has_members or listed.any(each => each.owner == owner)
    if @pending().any(each => each.owner == owner) and not is_known {
      lost.push("library \"{owner.name}\"")
    }
  }

  advice = "so correct the name or cancel its pending withdrawals"
  if not lost.is_empty() {
    stderr = lost.map(name => "lastcopies: the holdings have no {name}, {advice}\n").join("")
    return CommandResult { exit_code: 2, stderr }
  }

  before = copy self
  (@listed, @minimum, @exception) = (listed, export.minimum, export.exception)
  short = @pending().filter(each => @holders(each.title, each.volume).size < @minimum_for(each))
  warnings = short.map(each => {
    below = "below its minimum of {@minimum_for(each)}"
    "lastcopies: {below}, with this withdrawal pending:\t{each.line()}\n"
  })

  CommandResult { stderr: @uncovering() + @lowered_since(before) + warnings.join("") }
}

fn Model.uncovering(self) -> Text {
  if @exception is some(own) and not @has_volume(own.title, own.volume) {
    return "lastcopies: excepted:1: covers no listed volume\n"
  }

  ""
}

fn Model.lowered_since(self, before: Model) -> Text {
  var volumes = List<Text>()
  for each in @listed {
    if before.has_volume(each.title, each.volume)
        and @minimum_for(each) < before.minimum_for(each) {
      volumes.push_unique("\"{each.title.name}\" {each.volume.number}")
    }
  }

  first = volumes.first() else return ""
  "lastcopies: minimums lowered: {volumes.size}, first {first}\n"
}

fn Model.refusal(self, asked: Copy, before: Model) -> Text? {
  if before.recorded.has(asked) { return "it's already withdrawn" }
  if not @has_volume(asked.title, asked.volume) { return "the register has no such volume" }
  if not @listed.any(each => each.owner == asked.owner) {
    return "the register has no such library"
  }

  if not @listed.has(asked) { return "the library doesn't hold it" }
  if @recorded.has(asked) { return "it was approved on an earlier line" }
  if @holders(asked.title, asked.volume).size > @minimum_for(asked) { return none }
  "it's needed for the minimum of {@minimum_for(asked)}"
}

fn answered(stdout: Str) -> CommandResult {
  CommandResult { exit_code: Int(stdout.contains("\trefused\t")), stdout }
}

fn Model.withdraw(edit self, copies: [Copy]) -> CommandResult {
  before = copy self
  var stdout = ""
  for asked in copies {
    if @refusal(asked, before) is some(reason) {
      stdout.add("{asked.line()}\trefused\t{reason}\n")
    } else {
      @recorded.push(asked)
      stdout.add("{asked.line()}\tapproved\n")
    }
  }

  answered(stdout)
}

fn Model.cancel(edit self, copies: [Copy]) -> CommandResult {
  var stdout = ""
  for asked in copies {
    answer = if @recorded.has(asked) { "cancelled" } else { "refused\tit isn't recorded" }
    stdout.add("{asked.line()}\t{answer}\n")
    @recorded.retain(each => each != asked)
  }

  answered(stdout)
}

fn Model.dump(self) -> Text {
  var text = ""
  for title in Journal.all {
    for volume in Volume.all {
      names = @holders(title, volume).map(owner => "{owner.name}").join(",")
      if @has_volume(title, volume) { text.add("{title.name}\t{volume.number}\t{names}\n") }
    }
  }

  text
}

// The gaps are those of a new register that lists just what's held, which text_model.tests covers.
fn expect_gaps(model: Model, library: Owner) {
  write_file("plain", "")
  expect run_command("build - --minimum 0 -o plain", input: model.dump()) == CommandResult {}
  for option in ["", "--library {library.name}"] {
    expect run_command("gaps reg {option}").stdout == run_command("gaps plain {option}").stdout
  }
}

fn expect_answers(model: Model, asked: Copy) {
  expect run_command("dump reg") == CommandResult { stdout: model.dump() }
  expect run_command("withdrawals reg") == CommandResult { stdout: lines_of(model.records()) }
  expect run_command("withdrawals reg --pending").stdout == lines_of(model.pending())

  own = model.records().filter(each => each.owner == asked.owner)
  is_known = not own.is_empty() or model.listed.any(each => each.owner == asked.owner)
  found = run_command("withdrawals reg --library {asked.owner.name}")
  expect (found.stdout, found.exit_code) == (lines_of(own), if is_known { 0 } else { 1 })

  holders = run_command("who reg {asked.title.name} {asked.volume.number}").stdout.lines()
  expect holders.last_items(max(holders.size - 1, 0)).map(name => "{name}")
    == model.holders(asked.title, asked.volume).map(owner => "{owner.name}")
}

test "any series of changes gives exactly the model's output" (
  minimum: Minimum,
  first_asked: List<Copy>,
  steps: Steps,
  asked: Copy,
) with scenarios {
  var model = Model { listed: all_copies(), minimum }
  scenarios.run(main.main, autostart: false, () => {
    write_file("members", Owner.all.map(owner => "{owner.name}\n").join(""))
    write_file("held", lines_of(model.listed))
    expect run_command("build held --minimum {minimum} -o reg") == CommandResult {}
    for step in [Step.withdraw(first_asked)] + steps {
      match step {
        :build(export) => {
          write_file("held", lines_of(export.copies()))
          var options: Text = if export.has_members { "--members members" } else { "" }
          if export.exception is some(own) {
            write_file("excepted", "{own.title.name}\t{own.volume.number}\t{own.minimum}\n")
            options.add(" --exceptions excepted")
          }

          expect run_command("build held --minimum {export.minimum} {options} -o reg")
            == model.build(export)
        }
        :withdraw(copies) => {
          expected = model.withdraw(copies)
          expect run_command("check reg -", input: lines_of(copies)) == expected
          expect run_command("withdraw reg -", input: lines_of(copies)) == expected
        }
        :cancel(copies) => {
          expect run_command("cancel reg -", input: lines_of(copies)) == model.cancel(copies)
        }
      }
    }

    expect_answers(model, asked)
    expect_gaps(model, asked.owner)
  })
}
