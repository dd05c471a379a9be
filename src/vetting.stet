// Checks each name the first time that a build reads it. Text that can't be a name is a bad line.
// A name that's only wrong is passed to `complain`, and the reading goes on to find the others.

import ./fields { BadLine }
import ./spellings { Spellings }

pub type Vetting {
  pub readonly members: Set<List<u8>>?,  // This is none if the build has no list.
  pub readonly has_wrong_names: Bool = false,
  libraries: Spellings = Spellings.new(:library),  // With a list, these are only the members'.
  titles: Spellings = Spellings.new(:title),
}

// Whether there's a list, and this name isn't on it.
pub spec fn Vetting.is_outsider(self, name: [u8]) -> Bool {
  @members is some(members) and not members.has(name)
}

pub fn Vetting.without_list() -> Vetting { Vetting { members: none } }

// Starts a list of members, which is filled before any holdings are read.
pub fn Vetting.with_list() -> Vetting {
  claim every name: List<u8> { result.is_outsider(name) }

  Vetting { members: Set() }
}

// Takes a line of the list, which is one library's name.
pub fn Vetting.add_member(edit self, line: [u8], complain: fn(Str)) {
  claim @members is not none

  // A line adds its own name to the list, and no other.
  claim if succeeds {
    every name: List<u8> {
      @is_outsider(name) == ((old self).is_outsider(name) and name != line.trim())
    }
  }

  edit members = @members else panic("this build has no list of members")
  name = line.trim()
  if name.has(',') { fail BadLine { reason: "the library's name has a comma" } }
  if members.has(name) { return }

  members.add(name)
  if @libraries.add(name) is some(reason) { @refuse(reason, complain) }
}

pub fn Vetting.add_title(edit self, name: [u8], complain: fn(Str)) {
  if @titles.add(name) is some(reason) { @refuse(reason, complain) }
}

pub fn Vetting.add_owner(edit self, name: [u8], complain: fn(Str)) {
  claim if succeeds and @members is not none {
    @has_wrong_names == (old @has_wrong_names or @is_outsider(name))
  }

  if @members is some(members) {
    if members.has(name) { return }

    // The two may differ in a way that doesn't show.
    hint = if @libraries.find(name) is some(member) { ", which spells it \"{member}\"" } else { "" }
    @refuse("\"{name.utf8_lossy()}\" isn't on the list of members{hint}", complain)
    return
  }

  // Otherwise a file of promises could be read as holdings, with each minimum as a copy.
  if not name.is_empty() and name.all(byte => byte.is_digit()) {
    fail BadLine {
      reason: "the owner \"{name.utf8_lossy()}\" is a number, and needs to be on a list of members",
    }
  }

  if @libraries.add(name) is some(reason) { @refuse(reason, complain) }
}

fn Vetting.refuse(edit self, reason: Str, complain: fn(Str)) {
  @has_wrong_names = true
  complain(reason)
}
