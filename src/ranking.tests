import ./launch { Limit }
import ./lookup { Wanted }
import ./selections { Choice, Doubt, Outcome }

fn of_name(name: Str) -> Concern { of_variable(name, :text(launch.once("x"))) }

expect of_name("LD_PRELOAD") == :code_loading
expect of_name("https_proxy") == :behavior_setting
expect of_name("SHLVL") == :session_bookkeeping
expect of_name("DB_PWD") == :other_variable
expect of_variable("DB_PWD", :unset) == :missing_variable

test "nothing that programs are known to act on is set aside as noise" {
  for pattern in code_loading + behavior_settings {
    expect of_name(pattern.replace("*", "X")).tier is :likely | :possible
  }
}

fn of_limit(soft: u64, hard: u64) -> Concern {
  working = Value.limit(Limit { soft: 10, hard: 20, unit: "" })
  failing = Value.limit(Limit { soft, hard, unit: "" })
  concern(Difference { subject: :limit("processes"), working, failing }, none)
}

expect of_limit(9, 20) == :lower_limit
expect of_limit(launch.unlimited, launch.unlimited) == :other_limit
expect of_limit(10, 10) == :other_limit

fn of_outcomes(
  wanted: Wanted,
  outcomes: [Outcome],
  is_named: Bool = false,
  doubts: [Doubt] = [],
) -> Concern {
  choices = outcomes.map(outcome => Choice { name: "cc", outcome, is_named })
  of_search(Selection { variable: "P", wanted, choices, doubts: copy doubts })
}

expect of_outcomes(:programs, [:relinked("a", "b")], is_named: true) == :command_replaced
expect of_outcomes(:programs, [:only_working("a")]) == :selection_changed
expect of_outcomes(:programs, [:only_failing("a")]) == :search_path
expect of_outcomes(:programs, []) == :same_programs
expect of_outcomes(:programs, [], doubts: [:unread("/a")]) == :search_path
expect of_outcomes(:files, []) == :search_path
