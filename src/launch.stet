// What is known of how a process was launched. Each Text that comes from the system is in
// `system.decode_file_name`'s form, so bytes that aren't UTF-8 are kept exactly.

// Why something couldn't be read.
pub table Obstacle | explanation: Literal {
  denied           | "permission denied"
  exited           | "the process has exited"
  hidden           | "the process has exited or is hidden"
  kernel_thread    | "it's a kernel thread"
  no_memory        | "the process is starting or exiting"
  overwritten      | "the process has overwritten it"
  cut_up           | "it has an entry that isn't a variable"
  changing         | "the process kept changing"
  unrecognized     | "the system gave it in an unknown form"
  failed           | "the system reported an error"
  withheld         | "withheld from its record"
  no_path          | "it has no path to compare with another boot's"
  unknown_boot     | "it may be from another boot"
}

pub type Reading<T> = known(T) | unreadable(Obstacle)

pub fn Reading.map<T, U: Owned>(self, f: fn(T) -> U) -> Reading<U> {
  match self {
    :known(value) => :known(f(value))
    :unreadable(obstacle) => :unreadable(obstacle)
  }
}

pub fn Reading.and_then<T, U: Owned>(self, f: fn(T) -> Reading<U>) -> Reading<U> {
  match self {
    :known(value) => f(value)
    :unreadable(obstacle) => :unreadable(obstacle)
  }
}

pub data Variable { name: Text, value: Text }

// A variable may be given several times. getenv finds its first value, and a shell uses its last.
pub data Ends<T> { first: T, last: T }

pub fn once<T: Copy>(value: T) -> Ends<T> { Ends { first: value, last: value } }

pub fn Ends.map<T, U: Owned>(self, f: fn(T) -> U) -> Ends<U> {
  Ends { first: f(@first), last: f(@last) }
}

pub fn Ends.either<T>(self, f: fn(T) -> Bool) -> Bool { f(@first) or f(@last) }

pub fn Ends.differ<T: Equal>(self) -> Bool { @first != @last }

pub fn Ends.distinct<T: Equal + Copy>(self) -> List<T> {
  if @differ() { [@first, @last] } else { [@first] }
}

pub data Environment {
  values: Map<Text, Ends<Text>> = Map(),
  repeats: List<Variable> = [],  // every value after a name's first, since any may be secret
}

// The kernel's own number for no limit, so it's above every other.
pub const unlimited = u64.max_value()

pub data Limit { soft: u64, hard: u64, unit: Text }

// Whose permissions a process uses to reach files.
pub data User { id: Int, groups: List<Int> }

// Two paths lead to the same file exactly when these are equal.
pub type FileId = distinct Text

// A record has thousands of these. In decimal, one would be likely to spell a short PIN by chance,
// and saving would be refused.
pub fn file_id(device: Int, inode: Int) -> FileId {
  FileId("{device.to_radix(36)}.{inode.to_radix(36)}")
}

// A folder has no path if it was removed, or is out of this program's sight. It has no ID if it's
// being compared with a folder from another boot.
pub data Folder { path: Text?, id: FileId? }

pub type Identity =
  | running(pid: Int, name: Text?, started: Int)  // A record may withhold the name.
  | out_of_sight(pid: Int)  // a parent that couldn't be looked at
  | lost  // the launcher of a process that has since been adopted

// A process may have changed its name in between.
pub fn Identity.is_same_process(self, other: Identity) -> Bool {
  self is :running(pid, _, started)
    and other is :running(other_pid, _, other_started)
    and (pid, started) == (other_pid, other_started)
}

// The variables that a record leaves out of an environment, or out of what's left of a damaged one.
pub data Withheld {
  names: Set<Text> = Set(),   // each has a value that's left out, which isn't empty
  has_unnamed: Bool = false,  // there are others, whose names are left out too
}

pub fn Withheld.is_empty(self) -> Bool { @names.is_empty() and not @has_unnamed }

// Linux keeps the environment and the arguments as they were at the start. It has only the present
// value of the rest.
pub data Launch {
  identity: Identity,
  environment: Reading<Environment>,
  remnants: List<Variable> = [],  // what's left of a damaged environment, which may be secret
  withheld: Withheld = Withheld {},
  arguments: Reading<List<Text>>,
  limits: Reading<Map<Text, Limit>>,
  folder: Reading<Folder>,
  umask: Reading<Int>,
  user: Reading<User>,
}

pub fn Launch.unreadable(take identity: Identity, obstacle: Obstacle) -> Launch {
  Launch {
    identity,
    environment: :unreadable(obstacle),
    arguments: :unreadable(obstacle),
    limits: :unreadable(obstacle),
    folder: :unreadable(obstacle),
    umask: :unreadable(obstacle),
    user: :unreadable(obstacle),
  }
}

// The variable is set and isn't empty, and a record keeps no more of it.
pub fn Launch.withholds(self, name: Str) -> Bool { @withheld.names.has(name) and @lacks(name) }

// Any variable that's missing may be one of those whose names are withheld.
pub fn Launch.may_withhold(self, name: Str) -> Bool {
  @withholds(name) or (@withheld.has_unnamed and @lacks(name))
}

fn Launch.lacks(self, name: Str) -> Bool {
  @environment is :known(environment) and not environment.values.has(name)
}

// The variable has this value in the environment, or in what's left of a damaged one.
pub spec fn Launch.holds(self, variable: Variable) -> Bool {
  @remnants.has(variable)
    or (@environment is :known(environment)
      and (environment.repeats.has(variable) or environment.has_first_or_last(variable)))
}

spec fn Environment.has_first_or_last(self, variable: Variable) -> Bool {
  @values.get(variable.name) is some(ends)
    and (ends.first == variable.value or ends.last == variable.value)
}

// Returns every value of every variable that could be made out.
pub fn Launch.variables(self) -> List<Variable> {
  claim every variable: Variable { result.has(variable) == @holds(variable) }

  :known(environment) = @environment else return @remnants
  var all = @remnants + environment.repeats
  for name, ends in environment.values {
    invariant every variable: Variable {
      all.has(variable)
        == (@remnants.has(variable)
          or environment.repeats.has(variable)
          or (not _rest.has(variable.name) and environment.has_first_or_last(variable)))
    }

    all.push(Variable { name, value: ends.first })
    if ends.differ() { all.push(Variable { name, value: ends.last }) }
  }

  all
}

// A process, and then each of its ancestors, with the nearest first.
pub type Ancestry = List<Launch> where it.size > 0
