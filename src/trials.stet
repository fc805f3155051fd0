// Chooses the commands that give a shell what the failing side has.
import ./account { Account }
import ./bash { Command, Mask }
import ./differences { Subject }
import ./launch { Launch }
import ./processes

pub fn commands(found: Account) -> Map<Subject, Command> {
  claim every subject, command in result { gives(command, subject, found.failing[0]) }

  var all = Map<Subject, Command>()
  for finding in found.findings {
    subject = finding.difference.subject
    if finding.is_meaningful() and command_for(subject, found.failing[0]) is some(command) {
      all[subject] = command
    }
  }

  all
}

// The command is about the subject, and has just what the process has.
spec fn gives(command: Command, subject: Subject, process: Launch) -> Bool {
  match command {
    :export(name, value) => is_settable(subject, name)
      and not bash.may_run_part_of(name, value)
      and process.environment is :known(environment)
      and environment.values.get(name) is some(values)
      and values.first == value
      and values.last == value
    :unset(name) => is_settable(subject, name)
      and process.environment is :known(environment)
      and not environment.values.has(name)
      and not process.may_withhold(name)
    :cd(path) => subject is :folder and process.folder is :known(folder) and folder.path == path
    :umask(mask) => subject is :umask and process.umask is :known(own) and own == mask
  }
}

spec fn is_settable(subject: Subject, name: Text) -> Bool {
  subject is :variable(own) | :search_path(own) and own == name and bash.can_set(name)
}

fn command_for(subject: Subject, failing: Launch) -> Command? {
  claim if result is some(command) { gives(command, subject, failing) }

  match subject {
    :variable(name) | :search_path(name) => for_variable(name, failing)
    :folder => if failing.folder is :known(folder) {
      :cd(try processes.path_to(folder))
    } else {
      none
    }
    :umask => if failing.umask is :known(mask) { :umask(try Mask.of(mask)) } else { none }
    :arguments | :limit(_) => none
  }
}

// A search path is read as a plain variable here, so that it keeps its duplicates.
fn for_variable(name: Str, failing: Launch) -> Command? {
  if not bash.can_set(name) { return none }
  match differences.value_of(failing, :variable(name)) {
    :known(:unset) => :unset(name)
    :known(:text(values)) if not values.differ() and not bash.may_run_part_of(name, values.last) =>
      :export(name, values.last)
    else => none
  }
}
