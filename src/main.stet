// whymine WORKING FAILING
// whymine --save PID
import cli
import io
import unix { Stderr }
import ./account
import ./differences
import ./display { Display }
import ./idle_marks
import ./processes
import ./report { Report }
import ./saving
import ./search_paths
import ./secrets { Secrets }
import ./sides { Side, Unavailable }
import ./trials

const trouble = 2
const partly_read = 3
const broken_pipe = 141  // what a shell reports for SIGPIPE

const copies_may_remain =
  "the process's environment couldn't be read, so other copies of a secret may remain in the record"

type Pid = Int where it > 0, "has to be a process ID"

// Compares how two processes were launched, and finds where each difference came in.
data Options {
  working: cli.File?,       // the ID of the process that works, or the file that has its record
  failing: cli.File?,       // the same for the process that fails
  save: Pid?,               // print a record of this process, to compare later
  secret: List<Text>,       // never show this variable's value; * matches any text
  search_path: List<Text>,  // treat this variable as a search path too
  all: Bool,                // leave nothing out, and shorten nothing
  with_commands: Bool,      // end each finding with a bash command that tries it
}
  where if save is none { failing is not none } else { working is none },
    "give WORKING and FAILING, or else --save PID",
    is_operand(working), "WORKING has to be a process ID or a file",
    is_operand(failing), "FAILING has to be a process ID or a file"

fn is_operand(operand: cli.File?) -> Bool {
  word = operand?.text() else return true
  not sides.is_pid(word) or (word.to_int() is some(number) and number > 0)
}

Options is cli.Cli {
  working as "WORKING",
  failing as "FAILING",
  save as "--save PID",
  secret as "-s --secret NAME",
  search_path as "-p --search-path NAME",
  all as "-a --all",
  with_commands as "--try"
}

// What's printed holds no value that a variable marked on the command line has, in either process
// or in any ancestor, as far as its environment could be made out.
claim before io.write_stdout(output) {
  any cli.read<Options>(_, _, _, _, _) returned options {
    every processes.read_ancestry(_, _) returned ancestry {
      secrets.keeps_secrets(output, options.secret, ancestry)
    }
  }
}

// Nor does an error.
claim before Stderr.write(message) {
  any cli.read<Options>(_, _, _, _, _) returned options {
    every processes.read_ancestry(_, _) returned ancestry {
      secrets.keeps_secrets(message, options.secret, ancestry)
    }
  }
}

// The same goes for the values that a record holds, and for the marks that it was saved with.
claim before io.write_stdout(output) {
  any cli.read<Options>(_, _, _, _, _) returned options {
    every sides.read(_, _) returned side {
      secrets.keeps_secrets(output, options.secret, side.ancestry)
        and every sides.read(_, _) returned other {
          secrets.keeps_secrets(output, other.marks(), side.ancestry)
        }
    }
  }
}

claim before Stderr.write(message) {
  any cli.read<Options>(_, _, _, _, _) returned options {
    every sides.read(_, _) returned side {
      secrets.keeps_secrets(message, options.secret, side.ancestry)
        and every sides.read(_, _) returned other {
          secrets.keeps_secrets(message, other.marks(), side.ancestry)
        }
    }
  }
}

// Nothing that's printed can control the terminal.
claim before io.write_stdout(output) { display.has_no_control_codes(output) }
claim before Stderr.write(message) { display.has_no_control_codes(message) }

// Apart from the help, nothing is printed but what has just had the secrets taken out.
claim before io.write_stdout(output) { last Secrets.mask(_, _) returned output }
claim never uses Console except [io.write_stdout, cli.read, cli.report]
claim never uses Log except [Stderr.write, cli.read, cli.report]

fn save(pid: Pid, options: Options) -> u8 {
  ancestry = processes.read_ancestry(pid) catch e {
    return cannot_read(display_for(options, []), :process(e))
  }

  side = Side { ancestry }
  style = display_for(options, [side])
  if processes.is_this_program(ancestry[0]) {
    return complain(style, "PID is this program itself, as after exec")
  }

  if idle_marks.find_first(options.secret, [side]) is some(at) {
    return complain(style, idle_mark(at, "the process or its ancestors"))
  }

  text = saving.record(ancestry, options.secret, options.search_path, style).text()

  // Only a marked value stops a save. One whose name just looks secret has had its copies withheld,
  // but the record's own words may still spell it, as they do DB_PASSWORD=running.
  marked = Secrets.collect(options.secret, ancestry, :marked_only)
  output = Display { ..style, secrets: marked }.final_bytes(text)

  // Masking would spoil the record, and show where the secret was.
  if output != text.bytes or options.secret.any(mark => style.would_mask(mark)) {
    return complain(style, "the record would spell a secret value, so it can't be saved")
  }

  is_whole = differences.unread_parts(ancestry[0]).is_empty()
  exit_code = print(style, output, if is_whole { 0 } else { partly_read })
  if exit_code == partly_read and style.secrets.are_unknown_in(ancestry[0]) {
    warn(style, copies_may_remain)
  }

  exit_code
}

fn compare(working_operand: cli.File, failing_operand: cli.File, options: Options) -> u8 {
  working = sides.read(working_operand) catch e {
    // The other side may hold a secret that the error would spell.
    other = sides.read(failing_operand) catch _ { return cannot_read(display_for(options, []), e) }
    return cannot_read(display_for(options, [other]), e)
  }

  // A record's reading of a process is from another time, so it can't stand for the present one.
  earlier = if working.is_running() { working.ancestry[..] } else { [] }
  failing = sides.read(failing_operand, earlier) catch e {
    return cannot_read(display_for(options, [working]), e)
  }

  both: List<Side> = [working, failing]
  style = display_for(options, both)

  // Each side's values are masked under the command line's marks, and under either record's.
  prove identical(both[0], working) and identical(both[1], failing)
  proof secrets.masking_keeps_secrets(style.secrets, options.secret, working.ancestry)
  proof secrets.masking_keeps_secrets(style.secrets, options.secret, failing.ancestry)
  proof secrets.masking_keeps_secrets(style.secrets, working.marks(), working.ancestry)
  proof secrets.masking_keeps_secrets(style.secrets, working.marks(), failing.ancestry)
  proof secrets.masking_keeps_secrets(style.secrets, failing.marks(), working.ancestry)
  proof secrets.masking_keeps_secrets(style.secrets, failing.marks(), failing.ancestry)
  if both.all(side => side.is_running())
      and working.ancestry[0].identity == failing.ancestry[0].identity {
    return complain(style, "WORKING and FAILING are the same process")
  }

  if idle_marks.find_first(options.secret, both) is some(at) {
    return complain(style, idle_mark(at, "either process or their ancestors"))
  }

  path_names =
    search_paths.well_known + options.search_path + both.flat_map(side => side.path_names())
  found = account.investigate(working.against(failing), failing.against(working), path_names)
  exit_code = found.verdict().exit_code
  commands = if options.with_commands { trials.commands(found) } else { Map() }
  report = Report { account: found, display: style, working, failing, commands }
  print(style, style.final_bytes(report.text()), exit_code)
}

// Returns `exit_code`, unless the output is lost.
fn print(style: Display, output: [u8], exit_code: u8) -> u8 {
  io.write_stdout(output) catch e {
    if e.reason is :closed { return broken_pipe }
    return complain(style, "the output is incomplete: {e}")
  }

  exit_code
}

// The mark's text is left out, since it may be the secret itself.
fn idle_mark(at: Size, places: Str) -> Text {
  "--secret number {at + 1} matches no variable in {places} (give each name its own --secret)"
}

// The marks that a record was saved with apply to both sides.
fn display_for(options: Options, all: [Side]) -> Display {
  claim every side in all { result.secrets.cover(options.secret, side.ancestry) }
  claim every side in all {
    every other in all { result.secrets.cover(other.marks(), side.ancestry) }
  }

  marks = options.secret + all.flat_map(side => side.marks())
  launches = all.flat_map(side => copy side.ancestry[..])
  hidden = Secrets.collect(marks, launches)
  prove every side in all {
    every each in side.ancestry { launches.has(each) }
  }

  prove every side in all { hidden.cover(marks, side.ancestry) }
  prove every side in all { hidden.cover(options.secret, side.ancestry) } by {
    secrets.fewer_marks(hidden, marks, options.secret, side.ancestry)
  }

  prove every side in all {
    every other in all { hidden.cover(other.marks(), side.ancestry) }
  } by {
    secrets.fewer_marks(hidden, marks, other.marks(), side.ancestry)
  }

  Display { secrets: hidden, shows_all: options.all }
}

fn cannot_read(style: Display, failure: Unavailable) -> u8 {
  complain(style, match failure {
    :process(process) => "can't read pid {process.pid}: {process.obstacle.explanation}"
    :file(name, reason) => "can't read {style.word(name)}: {reason}"
    :not_a_record(name) => "{style.word(name)} isn't a record, or is cut short"
  })
}

// Prints an error, and returns the exit code for it.
fn complain(style: Display, message: Str) -> u8 {
  warn(style, message)
  trouble
}

fn warn(style: Display, message: Str) {
  _ = Stderr.write(style.final_bytes("whymine: {message}\n"))
}

fn main() -> u8 {
  claim never uses files except [files.read]
  claim never uses programs

  options = cli.read<Options>("whymine") catch e { return cli.report(e) }
  match (options.save, options.working, options.failing) {
    (some(pid), _, _) => save(pid, options)
    (none, some(working), some(failing)) => compare(working, failing, options)
    else => panic("the command line has been checked")
  }
}
