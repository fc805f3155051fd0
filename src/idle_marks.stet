// Checks the --secret marks of a command line against the variables that there are.
import ./launch { Launch }
import ./name_patterns
import ./sides { Side }

// Returns the index of the first mark that has to be refused, since it hides nothing and is
// probably a mistake.
pub fn find_first(marks: [Text], all: [Side]) -> Size? {
  claim if result is some(at) { at < marks.size }

  if marks.is_empty() { return none }

  // Any mark may be meant for an environment, or a name, that can't be seen.
  if all.any(side => {
    side.ancestry[0].environment is :unreadable(_) or side.ancestry[0].withheld.has_unnamed
  }) {
    return none
  }

  names = all.flat_map(side => side.ancestry.flat_map(process => upper_case_names(process)))
  accepted = all.flat_map(side => side.marks()).map(mark => mark.upper_ascii())
  marks.map(mark => mark.upper_ascii()).find_where(mark => {
    not may_match_nothing(mark)
      and not accepted.has(mark)
      and not names.any(name => name_patterns.matches(mark, name))
  })
}

fn upper_case_names(process: Launch) -> List<Text> {
  names = process.variables().map(each => each.name) + process.withheld.names.keys()
  names.map(name => name.upper_ascii())
}

// One list of patterns may serve any job. A comma is more likely an attempt to give two names.
fn may_match_nothing(mark: Str) -> Bool { mark.has('*') and not mark.has(',') }
