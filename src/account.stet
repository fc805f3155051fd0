// All that a comparison found out, before it's put into words.
import ./differences { Difference }
import ./launch { Ancestry }

pub data Finding { difference: Difference }

pub data Account { working: Ancestry, failing: Ancestry, findings: List<Finding> }

pub table Verdict | exit_code: u8 {
  alike           | 0
  different       | 1
  unsure          | 3
}

// `path_names` are the variables that hold search paths.
pub fn investigate(take working: Ancestry, take failing: Ancestry, path_names: [Text]) -> Account {
  findings = differences.between(working[0], failing[0], path_names)
    .map(difference => { Finding { difference } })

  Account { working, failing, findings }
}

pub fn Account.verdict(self) -> Verdict {
  claim (result is :different) == not @findings.is_empty()
  claim if result is :alike {
    differences.unread_parts(@working[0]).is_empty()
      and differences.unread_parts(@failing[0]).is_empty()
  }

  if not @findings.is_empty() { return :different }
  unread = differences.unread_parts(@working[0]) + differences.unread_parts(@failing[0])
  if unread.is_empty() { :alike } else { :unsure }
}
