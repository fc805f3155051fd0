// Decides what a report has to hide, since masking alone wouldn't keep a secret out of it. A report
// hides, and a record withholds. The rules for records are in withholding.stet.
import ./account { Account }
import ./bash { Command }
import ./differences { Subject }
import ./display { Display }
import ./launch { Launch }
import ./secrets { Secrets }

// Returns whether, on either side, the variable's name and value are the two halves of a secret.
pub fn hides_name(subject: Subject, account: Account, secrets: Secrets) -> Bool {
  subject is :variable(name) | :search_path(name)
    and (holds_halves(account.working[0], name, secrets)
      or holds_halves(account.failing[0], name, secrets))
}

// Returns whether the subject's values, and all that's worked out from them, have to be left out.
pub fn hides_values(subject: Subject, account: Account, secrets: Secrets) -> Bool {
  claim if subject is :variable(name) | :search_path(name) and secrets.is_secret(name) { result }

  // What's unsafe to show of either side is left out for both. So is what a record has withheld.
  claim every process in [account.working[0], account.failing[0]] {
    if would_leak(subject, process, secrets) or differences.withholds(process, subject) { result }
  }

  (working, failing) = (account.working[0], account.failing[0])
  differences.withholds(working, subject)
    or differences.withholds(failing, subject)
    or would_leak(subject, working, secrets)
    or would_leak(subject, failing, secrets)
}

// Returns whether the command would give away a name or a value that's hidden or masked.
pub fn hides_command(
  subject: Subject,
  command: Command,
  account: Account,
  display: Display,
) -> Bool {
  if hides_name(subject, account, display.secrets) { return true }

  // The value is looked at before it's quoted, which can disguise a secret that has an apostrophe.
  command is :export(_, value) | :cd(value)
    and value != ""
    and (hides_values(subject, account, display.secrets) or display.would_mask(value))
}

// Returns whether all of a report's try lines have to go. `full` is the report with them, and
// `plain` is the same without. A secret of several lines may be spelled across the edge of a try
// line, or across the place where one goes. The last masking would then change a command, or what's
// around it.
pub fn hides_try_lines(try_lines: [Text], full: Str, plain: Str, display: Display) -> Bool {
  display.secrets.values.any(value => value.has('\n'))
    and not only_adds(try_lines, display.final_text(full), display.final_text(plain))
}

// Returns whether `longer` is `shorter` with just these lines put in, in this order.
fn only_adds(added: [Text], longer: Str, shorter: Str) -> Bool {
  var others = List<Str>(), seen = 0
  for line in longer.split('\n') {
    if seen < added.size and added[seen] == line { seen += 1 } else { others.push(line) }
  }

  seen == added.size and others.join("\n") == shorter
}

expect only_adds(["b", "d"], "a\nb\nc\nd\n", "a\nc\n")
expect not only_adds(["b"], "a\nb*\n", "a\nb*\n")
expect not only_adds(["b"], "a\nb\nc\n", "a*c\n")

// Returns whether the process's value may show a secret even once it's masked.
fn would_leak(subject: Subject, process: Launch, secrets: Secrets) -> Bool {
  match subject {
    :variable(name) => secrets.is_secret(name) or holds_halves(process, name, secrets)
    :search_path(name) => secrets.is_secret(name)
      or holds_halves(process, name, secrets)
      or (differences.value_of(process, :variable(name)) is :known(:text(paths))
        and paths.either(path => secrets.would_be_cut(path, ':')))
    :arguments => secrets.are_unknown_in(process)
      or (process.arguments is :known(words) and secrets.would_be_cut(words.join(" "), ' '))
    :folder => secrets.are_unknown_in(process)
    :limit(_) | :umask => false
  }
}

fn holds_halves(process: Launch, name: Str, secrets: Secrets) -> Bool {
  process.environment is :known(environment)
    and environment.values.get(name) is some(values)
    and values.either(value => secrets.spans(name, value))
}
