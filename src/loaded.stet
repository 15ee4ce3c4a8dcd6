// The lines that a collection has loaded, and the file that keeps them.
import ./changes { Listing, Syntax }
import ./declarations { Declaration }
import ./glossary { Glossary }
import ./legacy { OldLines }
import ./refusal { Refusal }
import ./register { Conflict, Register }

pub const file_name = "loaded-name-changes.txt"
const heading = "# The name changes that refile has loaded. It rewrites this file.\n"

pub type Loaded {
  pub readonly register: Register,
  declarations: Set<Declaration>,
  pub readonly old_lines: OldLines,
}

pub fn parse_list(list_name: Str, text: Str, syntax: Syntax) -> Listing {
  changes.parse_list(text, syntax) catch bad {
    fail Refusal { message: "{list_name}:{bad.number}: {bad.mistake.message}" }
  }
}

// Reads back what `text` wrote.
pub fn Loaded.parse(text: Str) -> Loaded {
  saved = parse_list(file_name, text, :any_version)
  var register = Register()
  old_lines = OldLines.restore(saved.changes, edit register)
  Loaded { register, declarations: Set.of(saved.declarations), old_lines }
}

pub fn Loaded.text(self) -> Text {
  heading + changes.format_list(Listing {
    changes: @register.changes() + @old_lines.set_aside,
    declarations: @sorted_declarations(),
  })
}

// They're sorted, so that the order in which they were loaded shows nowhere.
fn Loaded.sorted_declarations(self) -> List<Declaration> {
  @declarations.keys().sorted_by(declared => declared.line())
}

pub fn Loaded.add(edit self, list: Listing) {
  @declarations.extend(list.declarations)
  for change in list.changes {
    if @old_lines.set_aside.has(change) { continue }
    @register.add(change) catch conflict { fail contradiction(conflict) }
  }
}

pub fn Loaded.withdraw(edit self, list: Listing) {
  for change in list.changes {
    if not @register.holds(change) and not @old_lines.set_aside.has(change) {
      fail Refusal { message: "on {change.date}, \"{change.line()}\" isn't in {file_name}" }
    }
  }

  if list.declarations.first_where(declared => not @declarations.has(declared)) is some(unknown) {
    fail Refusal { message: "\"{unknown.line()}\" isn't in {file_name}" }
  }

  @declarations.remove_all(Set.of(list.declarations))
  for change in list.changes { @register.remove(change) }
  @old_lines.withdraw(list.changes, edit @register)
}

// This and `glossary` refuse lines that can't be followed together. They're called only for a plan,
// so that such a line can still be withdrawn.
pub fn Loaded.check_changes(self) {
  if @old_lines.find_conflict(@register) is some(conflict) { fail contradiction(conflict) }
  if @register.find_circle() is some(change) {
    fail Refusal { message: "on {change.date}, \"{change.line()}\" leads round in a circle" }
  }
}

pub fn Loaded.glossary(self) -> Glossary {
  Glossary(@sorted_declarations()) catch clash {
    fail Refusal {
      message: "\"{clash.one.line()}\" contradicts \"{clash.other.line()}\": {clash.fault.message}",
    }
  }
}

fn contradiction(conflict: Conflict) -> Refusal {
  (offered, held) = (conflict.offered.line(), conflict.held.line())
  Refusal { message: "on {conflict.offered.date}, \"{offered}\" contradicts \"{held}\"" }
}
