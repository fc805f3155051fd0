// All that a comparison found out, before it's put into words.
import ./differences { Difference }
import ./launch { Ancestry }
import ./origins { Origin }
import ./selections { Selection }

pub data Finding { difference: Difference, origin: Origin, selection: Selection? }

// If the processes `are_related`, each ancestry ends at the nearest ancestor that both have.
pub data Account {
  working: Ancestry,
  failing: Ancestry,
  are_related: Bool,
  findings: List<Finding>,
}

pub table Verdict | exit_code: u8 {
  alike           | 0
  different       | 1
  unsure          | 3
}

// `path_names` are the variables that hold search paths.
pub fn investigate(working: Ancestry, failing: Ancestry, path_names: [Text]) -> Account {
  common = origins.common_ancestor(working, failing)
  (good, bad) = if common is some((working_height, failing_height)) {
    (working[..working_height + 1], failing[..failing_height + 1])
  } else {
    (working[..], failing[..])
  }

  findings = differences.between(good[0], bad[0], path_names).map(difference => {
    Finding {
      difference,
      origin: origins.trace_back(difference, good, bad),
      selection: selections.of_difference(difference, good[0], bad[0]),
    }
  })

  Account { working: copy good, failing: copy bad, are_related: common is not none, findings }
}

pub fn Account.verdict(self) -> Verdict {
  claim (result is :different) == not @findings.is_empty()
  claim if result is :alike {
    differences.unread_parts(@working[0]).is_empty()
      and differences.unread_parts(@failing[0]).is_empty()
  }

  if not @findings.is_empty() { return :different }
  unread = differences.unread_parts(@working[0]) + differences.unread_parts(@failing[0])
  if unread.is_empty() { :alike } else { :unsure }
}
