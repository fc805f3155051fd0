// Finds where in the two ancestries a difference came in. An ancestor is named by its height: 0 is
// the compared process, 1 is its parent, and so on.
import ./differences { Difference, Subject, Value, only_in }
import ./launch { Launch, Reading }

// The value changed on the way down from `above` to `below`. Those between them are unreadable.
pub data Change { below: Size, above: Size }

pub fn Change.is_pinned(self) -> Bool {
  claim result == (@above == @below + 1)

  @above - @below == 1
}

// One side's changes, with the earliest first, and the ancestor from which they start.
pub data Trail { top: Size, changes: List<Change> }

// If `is_complete`, the trails start from the same value. Otherwise the sides differed already, as
// far up as they could be read.
pub data Origin { working: Trail, failing: Trail, is_complete: Bool }

// Returns the height on each side of the nearest ancestor that both have.
pub fn common_ancestor(working: [Launch], failing: [Launch]) -> (Size, Size)? {
  for height, ancestor in working {
    if ancestor.identity is :lost { continue }
    found = failing.find_where(other => {
      other.identity == ancestor.identity or other.identity.is_same_process(ancestor.identity)
    })

    if found is some(other_height) { return (height, other_height) }
  }

  none
}

// Each ancestry should end at the common ancestor, since nothing above it can tell the sides apart.
pub fn trace_back(difference: Difference, working: [Launch], failing: [Launch]) -> Origin {
  claim is_founded(result.working, difference.subject, working)
  claim is_founded(result.failing, difference.subject, failing)

  if difference is Difference { subject: :arguments, working: :words(good), failing: :words(bad) } {
    distinct = Set.of(only_in(good, bad) + only_in(bad, good))
    return locate(
      working.map(process => process.arguments.map(words => passed_on(words, distinct, good, bad))),
      failing.map(process => process.arguments.map(words => passed_on(words, distinct, good, bad))),
    )
  }

  if is_traced_by_presence(difference, working, failing) {
    return locate(
      working.map(process => differences.presence_of(process, difference.subject)),
      failing.map(process => differences.presence_of(process, difference.subject)),
    )
  }

  locate(
    working.map(process => differences.value_of(process, difference.subject)),
    failing.map(process => differences.value_of(process, difference.subject)),
  )
}

// A withheld value can't be told from another, but it still shows where a variable came or went.
fn is_traced_by_presence(difference: Difference, working: [Launch], failing: [Launch]) -> Bool {
  subject = difference.subject
  (working.any(process => differences.withholds(process, subject))
      or failing.any(process => differences.withholds(process, subject)))
    and differences.presence(subject, difference.working)
      != differences.presence(subject, difference.failing)
}

// The processes at both ends of each change could be read, and they really differ. Nobody who could
// be read is skipped.
pub spec fn is_founded(trail: Trail, subject: Subject, ancestry: [Launch]) -> Bool {
  every change in trail.changes {
    change.below < change.above < ancestry.size
      and differences.differs(ancestry[change.below], ancestry[change.above], subject)
      and every height in change.below + 1..change.above {
        differences.value_of(ancestry[height], subject) is :unreadable(_)
      }
  }
}

// Arguments aren't inherited, but wrappers pass them on. So only the `distinct` words, which just
// one side has, are followed. If the sides only arrange the same words differently, there are none,
// and the whole lists are followed.
fn passed_on(words: [Text], distinct: Set<Text>, good: [Text], bad: [Text]) -> Value {
  if distinct.is_empty() and (words == good or words == bad) { return :words(copy words) }
  :words(Set.of(words.filter(word => distinct.has(word))).keys().sorted())
}

// Whatever happened above the last value that the sides had in common didn't make them differ.
fn locate(working: [Reading<Value>], failing: [Reading<Value>]) -> Origin {
  claim is_sound(result.working.changes, working) and is_sound(result.failing.changes, failing)

  (working_top, failing_top) = last_agreement(working, failing) else return Origin {
    working: trail(working, highest_known(working)),
    failing: trail(failing, highest_known(failing)),
    is_complete: false,
  }

  Origin {
    working: trail(working, working_top),
    failing: trail(failing, failing_top),
    is_complete: true,
  }
}

fn last_agreement(working: [Reading<Value>], failing: [Reading<Value>]) -> (Size, Size)? {
  var lowest = Map<Value, Size>()
  for height, reading in reverse failing {
    if reading is :known(value) { lowest[value] = height }
  }

  for height, reading in working {
    if reading is :known(value) and lowest.get(value) is some(other) { return (height, other) }
  }

  none
}

fn highest_known(values: [Reading<Value>]) -> Size {
  values.find_last_where(value => value is :known(_)) else panic("a difference has known values")
}

// Both ends of each change were read, and they differ. Nothing between them was read.
spec fn is_sound(changes: [Change], values: [Reading<Value>]) -> Bool {
  every change in changes {
    change.below < change.above < values.size
      and values[change.below] is :known(_)
      and values[change.above] is :known(_)
      and values[change.below] != values[change.above]
      and every height in change.below + 1..change.above { values[height] is :unreadable(_) }
  }
}

spec fn is_readable_change(values: [Reading<Value>], height: Int) -> Bool {
  0 <= height < values.size - 1
    and values[height] is :known(child)
    and values[height + 1] is :known(parent)
    and child != parent
}

fn trail(values: [Reading<Value>], top: Size) -> Trail {
  require top < values.size and values[top] is :known(_)
  claim is_sound(result.changes, values)

  // Every step below `top` that can be pinned is pinned.
  claim every height in 0..top {
    if is_readable_change(values, height) {
      result.changes.has(Change { below: height, above: height + 1 })
    }
  }

  var changes = List<Change>(), above = top
  for below in reverse 0..top {
    // `above` is the lowest ancestor so far that could be read.
    invariant every height in below..above { values[height] is :unreadable(_) }

    if values[below] is :unreadable(_) { continue }
    if values[below] != values[above] { changes.push(Change { below, above }) }
    above = below
  }

  Trail { top, changes }
}
