// whymine WORKING FAILING
// whymine --save PID
import cli
import io
import unix { Stderr }
import ./account
import ./differences
import ./display { Display }
import ./launch { Launch }
import ./processes
import ./report { Report }
import ./saving
import ./search_paths
import ./secrets { Secrets }

const trouble = 2
const partly_read = 3
const broken_pipe = 141  // what a shell reports for SIGPIPE

type Pid = Int where it > 0, "has to be a process ID"

// Compares how two running processes were launched, and finds where each difference came in.
data Options {
  working: Pid?,            // the process that works
  failing: Pid?,            // the process that fails
  save: Pid?,               // print a record of this process, to compare later
  secret: List<Text>,       // never show this variable's value; * matches any text
  search_path: List<Text>,  // treat this variable as a search path too
  all: Bool,                // leave nothing out, and shorten nothing
}
  where if save is none { failing is not none } else { working is none },
    "give WORKING and FAILING, or else --save PID"

Options is cli.Cli {
  working as "WORKING",
  failing as "FAILING",
  save as "--save PID",
  secret as "-s --secret NAME",
  search_path as "-p --search-path NAME",
  all as "-a --all"
}

// What's printed holds no value that a variable marked on the command line has, in either process
// or in any ancestor, as far as its environment could be made out.
claim before io.write_stdout(output) {
  any cli.read<Options>(_, _, _, _, _) returned options {
    every processes.read_ancestry(_, _) returned ancestry {
      secrets.keeps_secrets(output, options.secret, ancestry)
    }
  }
}

// Nor does an error.
claim before Stderr.write(message) {
  any cli.read<Options>(_, _, _, _, _) returned options {
    every processes.read_ancestry(_, _) returned ancestry {
      secrets.keeps_secrets(message, options.secret, ancestry)
    }
  }
}

// Nothing that's printed can control the terminal.
claim before io.write_stdout(output) { display.has_no_control_codes(output) }
claim before Stderr.write(message) { display.has_no_control_codes(message) }

// Apart from the help, nothing is printed but what has just had the secrets taken out.
claim before io.write_stdout(output) { last Secrets.mask(_, _) returned output }
claim never uses Console except [io.write_stdout, cli.read, cli.report]
claim never uses Log except [Stderr.write, cli.read, cli.report]

fn save(pid: Pid, options: Options) -> u8 {
  ancestry = processes.read_ancestry(pid) catch e {
    return complain(display_for(options, []), cannot_read(e))
  }

  style = display_for(options, ancestry)
  if processes.is_this_program(ancestry[0]) {
    return complain(style, "PID is this program itself, as after exec")
  }

  if secrets.first_idle_mark(options.secret, [ancestry]) is some(at) {
    return complain(style, idle_mark(at, "the process or its ancestors"))
  }

  // Masking would spoil the record, and show where the secret was.
  text = saving.record(ancestry, options.secret, options.search_path, style).text()
  output =
    Display { ..style, secrets: Secrets.collect_marked(options.secret, ancestry) }.finish(text)
  if output != text.bytes or options.secret.any(mark => style.would_mask(mark)) {
    return complain(style, "the record would spell a secret value, so it can't be saved")
  }

  print(
    style,
    output,
    if differences.unread_parts(ancestry[0]).is_empty() { 0 } else { partly_read },
  )
}

fn compare(working_pid: Pid, failing_pid: Pid, options: Options) -> u8 {
  working = processes.read_ancestry(working_pid) catch e {
    // The other process may hold a secret that the error would spell.
    other = processes.read_ancestry(failing_pid) catch _ {
      return complain(display_for(options, []), cannot_read(e))
    }

    return complain(display_for(options, other), cannot_read(e))
  }

  failing = processes.read_ancestry(failing_pid, earlier: working) catch e {
    return complain(display_for(options, working), cannot_read(e))
  }

  style = display_for(options, working + failing)
  if working[0].identity == failing[0].identity {
    return complain(style, "WORKING and FAILING are the same process")
  }

  if secrets.first_idle_mark(options.secret, [working, failing]) is some(at) {
    return complain(style, idle_mark(at, "either process or their ancestors"))
  }

  found = account.investigate(working, failing, search_paths.well_known + options.search_path)
  exit_code = found.verdict().exit_code
  print(style, style.finish(Report { account: found, display: style }.text()), exit_code)
}

// Returns `exit_code`, unless the output is lost.
fn print(style: Display, output: [u8], exit_code: u8) -> u8 {
  io.write_stdout(output) catch e {
    if e.reason is :closed { return broken_pipe }
    return complain(style, "the output is incomplete: {e}")
  }

  exit_code
}

// The mark's text is left out, since it may be the secret itself.
fn idle_mark(at: Size, places: Str) -> Text {
  "--secret number {at + 1} matches no variable in {places} (give each name its own --secret)"
}

fn display_for(options: Options, launches: [Launch]) -> Display {
  Display { secrets: Secrets.collect(options.secret, launches), shows_all: options.all }
}

fn cannot_read(failure: processes.CannotRead) -> Text {
  "can't read pid {failure.pid}: {failure.obstacle.explanation}"
}

// Prints an error, and returns the exit code for it.
fn complain(style: Display, message: Str) -> u8 {
  _ = Stderr.write(style.finish("whymine: {message}\n"))
  trouble
}

fn main() -> u8 {
  claim never uses files except [files.read]
  claim never uses programs

  options = cli.read<Options>("whymine") catch e { return cli.report(e) }
  match (options.save, options.working, options.failing) {
    (some(pid), _, _) => save(pid, options)
    (none, some(working), some(failing)) => compare(working, failing, options)
    else => panic("the command line has been checked")
  }
}
