// Judges how likely each difference is to be the cause.
import ./differences { Difference, Value }
import ./name_patterns
import ./selections { Selection }

pub table Tier | title: Str {
  likely       | "Likely causes"
  possible     | "Possible causes"
  unlikely     | "Unlikely causes"
  noise        | "Session noise"
}

// The account is in this order.
pub table Concern     | tier: Tier {
  command_replaced    | :likely
  selection_changed   | :likely
  code_loading        | :likely
  arguments           | :likely
  folder              | :likely
  lower_limit         | :likely
  umask               | :possible
  search_path         | :possible
  behavior_setting    | :possible
  missing_variable    | :possible
  other_variable      | :possible
  other_limit         | :unlikely
  same_programs       | :unlikely
  session_bookkeeping | :noise
}

// These choose which code a program loads.
const code_loading: List<Text> = [
  "LD_*", "PYTHONHOME", "VIRTUAL_ENV", "CONDA_PREFIX", "PYENV_VERSION", "NODE_OPTIONS", "JAVA_HOME",
  "JAVA_TOOL_OPTIONS", "GEM_HOME", "RUBYOPT", "PERL5OPT", "GOROOT", "RUSTUP_TOOLCHAIN", "BASH_ENV",
]

// Many programs act on these.
const behavior_settings: List<Text> = [
  "HOME", "USER", "LOGNAME", "SHELL", "LANG", "LANGUAGE", "LC_*", "TZ", "TMPDIR", "TERM", "CI",
  "DISPLAY", "SSH_AUTH_SOCK", "DBUS_SESSION_BUS_ADDRESS", "XDG_*_HOME", "XDG_RUNTIME_DIR",
  "*_PROXY", "*_proxy", "SSL_CERT_*",
]

// Shells, terminals and service managers set these for their own use, so they nearly always differ.
const session_bookkeeping: List<Text> = [
  "_", "PWD", "OLDPWD", "SHLVL", "PS1", "PS2", "PROMPT_COMMAND", "HISTCONTROL", "HISTFILE*",
  "HISTSIZE", "LS_COLORS", "COLORTERM", "TERM_PROGRAM*", "TERM_SESSION_ID", "VTE_VERSION",
  "WINDOWID", "TMUX", "TMUX_PANE", "STY", "SSH_CLIENT", "SSH_CONNECTION", "SSH_TTY", "MOTD_SHOWN",
  "XDG_SESSION_*", "XDG_SEAT", "XDG_VTNR", "INVOCATION_ID", "JOURNAL_STREAM", "SYSTEMD_EXEC_PID",
]

pub fn concern(difference: Difference, selection: Selection?) -> Concern {
  // Only a plain variable is ever set aside.
  claim if result.tier is :noise { difference.subject is :variable(_) }

  match difference.subject {
    :search_path(_) => of_search(selection else panic("a search path is always searched"))
    :variable(name) => of_variable(name, difference.failing)
    :arguments => :arguments
    :folder => :folder
    :umask => :umask
    :limit(_) => match (difference.working, difference.failing) {
      (:limit(good), :limit(bad)) if bad.soft < good.soft => :lower_limit
      else => :other_limit
    }
  }
}

fn of_search(selection: Selection) -> Concern {
  if selection.wanted is :programs {
    if selection.effect() is :same { return :same_programs }
    if selection.choices.any(choice => choice.is_named) { return :command_replaced }
  }

  // Other paths may lead to what's wanted in ways that a listing doesn't show, so they stay
  // possible.
  takes_away = selection.choices.any(choice => choice.outcome is :replaced(_, _) | :only_working(_))
  if takes_away { :selection_changed } else { :search_path }
}

fn of_variable(name: Str, failing: Value) -> Concern {
  if name_patterns.any_matches(session_bookkeeping, name) { return :session_bookkeeping }
  if name_patterns.any_matches(code_loading, name) { return :code_loading }
  if name_patterns.any_matches(behavior_settings, name) { return :behavior_setting }
  if failing is :unset { :missing_variable } else { :other_variable }
}
