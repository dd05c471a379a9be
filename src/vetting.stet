// Checks each name the first time that a build reads it. Text that can't be a name is a bad line.
// A name that's only wrong is passed to `complain`, and the reading goes on to find the others.

import ./spellings { Spellings }

pub type Vetting {
  pub readonly has_wrong_names: Bool = false,
  libraries: Spellings = Spellings.new(:library),
  titles: Spellings = Spellings.new(:title),
}

pub fn Vetting.new() -> Vetting { Vetting {} }

pub fn Vetting.add_title(edit self, name: [u8], complain: fn(Str)) {
  if @titles.add(name) is some(reason) { @refuse(reason, complain) }
}

pub fn Vetting.add_owner(edit self, name: [u8], complain: fn(Str)) {
  if @libraries.add(name) is some(reason) { @refuse(reason, complain) }
}

fn Vetting.refuse(edit self, reason: Str, complain: fn(Str)) {
  @has_wrong_names = true
  complain(reason)
}
