// All that a comparison found out, before it's put into words.
import ./differences { Difference }
import ./launch { Ancestry, Launch }
import ./origins { Origin }
import ./ranking { Concern }
import ./selections { Selection }
import ./sides { Side }

pub data Finding { difference: Difference, origin: Origin, selection: Selection?, concern: Concern }

pub fn Finding.is_meaningful(self) -> Bool { @concern.tier is not :noise }

pub spec fn Finding.is_founded(self, working: [Launch], failing: [Launch]) -> Bool {
  origins.is_founded(@origin.working, @difference.subject, working)
    and origins.is_founded(@origin.failing, @difference.subject, failing)
}

// If the processes `are_related`, each ancestry ends at the nearest ancestor that both have.
pub type Account {
  pub readonly working: Ancestry,
  pub readonly failing: Ancestry,
  pub readonly are_related: Bool,
  pub readonly findings: List<Finding>,  // with the likeliest cause first
  pub readonly uncompared: List<Text>,  // variables that may differ, for all that a record keeps
  pub readonly unread_ancestors: List<Launch>,  // whose environments are unreadable, however far up
}
  // Each origin is borne out by these two ancestries.
  claim every finding in @findings { finding.is_founded(@working, @failing) }
  // Noise comes after all that's meaningful.
  claim every later in 0..@findings.size {
    every earlier in 0..later {
      @findings[earlier].is_meaningful() or not @findings[later].is_meaningful()
    }
  }

pub table Verdict | exit_code: u8 {
  alike           | 0
  different       | 1
  unsure          | 3
}

// `path_names` are the variables that hold search paths.
pub fn investigate(working: Side, failing: Side, path_names: [Text]) -> Account {
  // Each side keeps its own ancestors, with none skipped.
  claim is_start_of(result.working, working.ancestry)
    and is_start_of(result.failing, failing.ancestry)

  // Ranking loses no difference, and adds none.
  claim result.findings.size
    == differences.between(working.ancestry[0], failing.ancestry[0], path_names).size
  claim every difference in differences.between(
    working.ancestry[0],
    failing.ancestry[0],
    path_names,
  ) {
    any finding in result.findings { finding.difference == difference }
  }

  // A variable that's withheld on either side is a finding, or is named as not compared.
  claim if working.ancestry[0].environment is :known(_)
      and failing.ancestry[0].environment is :known(_) {
    every name: Text {
      if working.ancestry[0].withholds(name) or failing.ancestry[0].withholds(name) {
        result.uncompared.has(name) or any finding in result.findings {
          finding.difference.subject == :variable(name)
            or finding.difference.subject == :search_path(name)
        }
      }
    }
  }

  // Process IDs and start times come round again in each boot.
  common = if sides.share_a_boot(working, failing) {
    origins.common_ancestor(working.ancestry, failing.ancestry)
  } else {
    none
  }

  (good, bad) = if common is some((working_height, failing_height)) {
    (working.ancestry[..working_height + 1], failing.ancestry[..failing_height + 1])
  } else {
    (working.ancestry[..], failing.ancestry[..])
  }

  found = differences.between(working.ancestry[0], failing.ancestry[0], path_names)
  var findings = found.map(difference => {
    selection = selections.of_difference(difference, working, failing)
    Finding {
      difference,
      origin: origins.trace_back(difference, good, bad),
      selection,
      concern: ranking.concern(difference, selection),
    }
  })

  findings.sort_by(finding => Int(finding.concern))
  Account {
    working: copy good,
    failing: copy bad,
    are_related: common is not none,
    findings,
    uncompared: differences.uncompared(working.ancestry[0], failing.ancestry[0], found),
    unread_ancestors: unread_ancestors_in(working.ancestry) + unread_ancestors_in(failing.ancestry),
  }
}

fn unread_ancestors_in(ancestry: Ancestry) -> List<Launch> {
  ancestry[1..].filter(ancestor => ancestor.environment is :unreadable(_))
}

spec fn is_start_of(part: [Launch], whole: [Launch]) -> Bool {
  part.size <= whole.size and identical(part, whole[..part.size])
}

pub fn Account.verdict(self) -> Verdict {
  claim (result is :different) == any finding in @findings { finding.concern.tier is not :noise }
  claim if result is :alike {
    differences.unread_parts(@working[0]).is_empty()
      and differences.unread_parts(@failing[0]).is_empty()
      and @uncompared.is_empty()
  }

  if @findings.any(finding => finding.is_meaningful()) { return :different }
  unread = differences.unread_parts(@working[0]) + differences.unread_parts(@failing[0])
  if unread.is_empty() and @uncompared.is_empty() { :alike } else { :unsure }
}
