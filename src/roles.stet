// No file may have two roles in one build, however it's named. As the output, an input would be
// lost. As holdings, a promise's minimum would be read as a library's name, and count as a copy.

import cli
import io
import ./inputs
import ./messages { Problem }

type Role = output | holdings | promises | exceptions

// The files that a build's options name, each with its one role.
pub type Roles { files: List<(Role, cli.File)> }

// Fails if two of these are the same file.
pub fn Roles.new(out: cli.File, promises: cli.File?, exceptions: cli.File?) -> Roles {
  var roles = Roles { files: [(:output, out)] }
  if promises is some(file) { roles.add(:promises, file) }
  if exceptions is some(file) { roles.add(:exceptions, file) }
  roles
}

fn Roles.add(edit self, role: Role, file: cli.File) {
  @refuse_if_taken(role, file)
  @files.push((role, file))
}

// Opens holdings, unless an option names the same file. Standard input may be redirected from one.
pub fn Roles.open_holdings(self, input: cli.File?) -> io.Reader {
  if input is some(file) {
    @refuse_if_taken(:holdings, file)
    return io.reader(file.path())
  }

  redirected = io.open_stdin() else return io.stdin()
  for (taken, file) in @files {
    if io.stat(file.path()) is some(stat) and stat.is_same_file(redirected.stat()) {
      fail clash(inputs.name_of(input), :holdings, taken)
    }
  }

  redirected.into_reader()
}

fn Roles.refuse_if_taken(self, role: Role, file: cli.File) {
  for (taken, other) in @files {
    if io.is_same_file(file.path(), other.path()) { fail clash(file.text(), role, taken) }
  }
}

fn clash(name: Str, role: Role, taken: Role) -> Problem {
  reason: Text = match (role, taken) {
    (_, :output) => "the register would overwrite this input"
    (:holdings, _) => "the {taken.name} can't be holdings too"
    else => "the {role.name} can't be {taken.name} too"
  }

  Problem { message: "{name}: {reason}" }
}
