// Chooses the commands that give a shell what the failing side has.
import ./account { Account }
import ./bash { Command, Mask }
import ./differences { Subject }
import ./launch { Launch }
import ./processes

pub fn commands(found: Account) -> Map<Subject, Command> {
  var all = Map<Subject, Command>()
  for finding in found.findings {
    subject = finding.difference.subject
    if finding.is_meaningful() and command_for(subject, found.failing[0]) is some(command) {
      all[subject] = command
    }
  }

  all
}

fn command_for(subject: Subject, failing: Launch) -> Command? {
  match subject {
    :variable(name) | :search_path(name) => for_variable(name, failing)
    :folder => if failing.folder is :known(folder) {
      :cd(try processes.path_to(folder))
    } else {
      none
    }
    :umask => if failing.umask is :known(mask) { :umask(try Mask.of(mask)) } else { none }
    :arguments | :limit(_) => none
  }
}

// A search path is read as a plain variable here, so that it keeps its duplicates.
fn for_variable(name: Str, failing: Launch) -> Command? {
  if not bash.can_set(name) { return none }
  match differences.value_of(failing, :variable(name)) {
    :known(:unset) => :unset(name)
    :known(:text(values)) if not values.differ() and not bash.may_run_part_of(name, values.last) =>
      :export(name, values.last)
    else => none
  }
}
