// All that a comparison found out, before it's put into words.
import ./differences { Difference }
import ./launch { Ancestry }
import ./origins { Origin }
import ./ranking { Concern }
import ./selections { Selection }

pub data Finding { difference: Difference, origin: Origin, selection: Selection?, concern: Concern }

pub fn Finding.is_meaningful(self) -> Bool { @concern.tier is not :noise }

// If the processes `are_related`, each ancestry ends at the nearest ancestor that both have.
pub data Account {
  working: Ancestry,
  failing: Ancestry,
  are_related: Bool,
  findings: List<Finding>,  // with the likeliest cause first
}

pub table Verdict | exit_code: u8 {
  alike           | 0
  different       | 1
  unsure          | 3
}

// `path_names` are the variables that hold search paths.
pub fn investigate(working: Ancestry, failing: Ancestry, path_names: [Text]) -> Account {
  // Ranking loses no difference, and adds none.
  claim result.findings.size == differences.between(working[0], failing[0], path_names).size
  claim every difference in differences.between(working[0], failing[0], path_names) {
    any finding in result.findings { finding.difference == difference }
  }

  common = origins.common_ancestor(working, failing)
  (good, bad) = if common is some((working_height, failing_height)) {
    (working[..working_height + 1], failing[..failing_height + 1])
  } else {
    (working[..], failing[..])
  }

  var findings = differences.between(working[0], failing[0], path_names).map(difference => {
    selection = selections.of_difference(difference, working[0], failing[0])
    Finding {
      difference,
      origin: origins.trace_back(difference, good, bad),
      selection,
      concern: ranking.concern(difference, selection),
    }
  })

  findings.sort_by(finding => Int(finding.concern))
  Account { working: copy good, failing: copy bad, are_related: common is not none, findings }
}

pub fn Account.verdict(self) -> Verdict {
  claim (result is :different) == any finding in @findings { finding.concern.tier is not :noise }
  claim if result is :alike {
    differences.unread_parts(@working[0]).is_empty()
      and differences.unread_parts(@failing[0]).is_empty()
  }

  if @findings.any(finding => finding.is_meaningful()) { return :different }
  unread = differences.unread_parts(@working[0]) + differences.unread_parts(@failing[0])
  if unread.is_empty() { :alike } else { :unsure }
}
