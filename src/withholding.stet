// Takes out of a launch all that a report would hide or mask. Each thing goes whole, since what's
// around a mask can give a secret away to someone who knows the rest.
import ./display { Display }
import ./launch { Ancestry, Environment, Identity, Launch, Reading, Variable, Withheld }
import ./records { Search }
import ./selections

// A secret that only the first process was given may be in the command that started it.
pub fn withhold_all(ancestry: Ancestry, display: Display) -> Ancestry {
  saved = ancestry.map(process => withhold(process, display))
  if not display.secrets.are_unknown_in(ancestry[0]) { return saved }
  saved.map(process => without_arguments_or_folder(process))
}

fn withhold(process: Launch, display: Display) -> Launch {
  if display.secrets.are_unknown_in(process) {
    return Launch {
      ..without_arguments_or_folder(process),
      identity: unnamed(process.identity),
      remnants: [],
      withheld: Withheld { has_unnamed: not process.remnants.is_empty() },
    }
  }

  var withheld = Withheld {}, unnamed_variables = Set<Text>()
  var unsafe = Set<Variable>()
  for variable in process.variables() {
    if withholds_name(display, variable) {
      unnamed_variables.add(variable.name)
    } else if withholds_value(display, variable) {
      unsafe.add(variable)
      withheld.names.add(variable.name)
    }
  }

  // The order in which they were found would show which variables were given more than once.
  withheld.names = Set.of(withheld.names.difference(unnamed_variables).keys().sorted())
  withheld.has_unnamed = not unnamed_variables.is_empty()
  has_masked_name =
    process.identity is :running(_, some(name), _) and display.would_mask_process_name(name)

  Launch {
    ..process,
    identity: if has_masked_name { unnamed(process.identity) } else { process.identity },
    environment: process.environment.map(each => without(each, unnamed_variables, unsafe)),
    remnants: process.remnants.filter(each => {
      not unnamed_variables.has(each.name) and not withheld.names.has(each.name)
    }),
    withheld,
    arguments: unless(process.arguments, words => display.would_mask(words.join(" "))),
    folder: unless(
      process.folder,
      folder => folder.path is some(path) and display.would_mask(path),
    ),
  }
}

fn without_arguments_or_folder(process: Launch) -> Launch {
  Launch {
    ..process,
    arguments: unless(process.arguments, _ => true),
    folder: unless(process.folder, _ => true),
  }
}

// Returns whether a search would reveal something that's withheld from the `saved` launch. Leaving
// out just one name wouldn't do, since anyone with the same folder could see which is missing.
pub fn would_reveal(search: Search, saved: Launch, display: Display) -> Bool {
  found = search.catalog.by_name.values().map(each => each.path)
  texts = [search.variable] + search.entries + search.catalog.unread + found
  (saved.folder is :unreadable(:withheld) and selections.has_relative(search.entries))
    or texts.any(text => display.would_mask(text))
}

fn withholds_name(display: Display, variable: Variable) -> Bool {
  display.would_mask(variable.name) or display.secrets.spans(variable.name, variable.value)
}

fn withholds_value(display: Display, variable: Variable) -> Bool {
  variable.value != ""
    and (display.secrets.is_secret(variable.name) or display.would_mask(variable.value))
}

// A variable goes altogether if its name, its first value or its last one has to.
fn without(environment: Environment, names: Set<Text>, unsafe: Set<Variable>) -> Environment {
  var kept = Environment {}
  for name, ends in environment.values {
    if not names.has(name) and not ends.either(value => unsafe.has(Variable { name, value })) {
      kept.values[name] = ends
    }
  }

  kept.repeats =
    environment.repeats.filter(each => kept.values.has(each.name) and not unsafe.has(each))
  kept
}

fn unnamed(identity: Identity) -> Identity {
  if identity is :running(pid, _, started) { :running(pid, none, started) } else { identity }
}

// What was unreadable keeps its own reason.
fn unless<T: Copy + Owned>(reading: Reading<T>, is_withheld: fn(T) -> Bool) -> Reading<T> {
  if reading is :known(value) and is_withheld(value) { :unreadable(:withheld) } else { reading }
}
