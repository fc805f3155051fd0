// Puts an account into words. All text from a process goes through a Display, and hiding.stet says
// what has to be left out altogether.
import system
import time
import ./account { Account, Finding }
import ./bash { Command }
import ./differences { Difference, Subject, Unread, Value, only_in }
import ./display { Display }
import ./hiding
import ./launch { Ends, Folder, Launch }
import ./origins { Change, Origin, Trail }
import ./secrets
import ./selections { Choice, Doubt }
import ./sides { Side }

pub data Report {
  account: Account,
  display: Display,
  working: Side,
  failing: Side,
  commands: Map<Subject, Command>,  // to end the findings with, where they can be shown
}

// A finding's paragraph may end with a command to try.
data Paragraph { lines: List<Text>, try_line: Text? = none }

pub fn Report.text(self) -> Text {
  paragraphs = @paragraphs()
  plain = lay_out(paragraphs, with_tries: false)
  try_lines = paragraphs.filter_map(paragraph => paragraph.try_line)
  if try_lines.is_empty() { return plain }

  full = lay_out(paragraphs, with_tries: true)
  if hiding.hides_try_lines(try_lines, full, plain, @display) { plain } else { full }
}

fn lay_out(paragraphs: [Paragraph], with_tries: Bool) -> Text {
  var text = ""
  for paragraph in paragraphs {
    if paragraph.lines.is_empty() { continue }
    if text != "" { text.add("\n") }
    for line in paragraph.lines { text.add("{line}\n") }
    if with_tries and paragraph.try_line is some(line) { text.add("{line}\n") }
  }

  text
}

fn one_line(take line: Text) -> Paragraph { Paragraph { lines: [line] } }

fn Report.paragraphs(self) -> List<Paragraph> {
  var paragraphs: List<Paragraph> = [Paragraph { lines: @heading() }]
  match @account.verdict() {
    :alike => paragraphs.push(one_line("No meaningful differences."))
    :unsure => paragraphs.push(one_line("No meaningful differences in what could be read."))
    :different => {}
  }

  findings = @account.findings
  for at, finding in findings {
    if not finding.is_meaningful() and not @display.shows_all {
      paragraphs.push(one_line(@noise(findings[at..])))
      break
    }

    tier = finding.concern.tier
    if at == 0 or findings[at - 1].concern.tier != tier {
      paragraphs.push(one_line("== {tier.title} =="))
    }

    paragraphs.push(@finding(at + 1, finding))
  }

  paragraphs.push(Paragraph { lines: @caveats() })
  paragraphs
}

fn Report.heading(self) -> List<Text> {
  var lines: List<Text> = [
    @ancestry("Working: ", @account.working),
    @ancestry("Failing: ", @account.failing),
    if @account.are_related {
      "Their ancestries meet at {@process(@account.working[@account.working.size - 1])}."
    } else {
      "They have no ancestor in common that can be seen."
    },
  ]

  lines += when_saved("Working", @working) + when_saved("Failing", @failing)
  if not sides.share_a_boot(@working, @failing) {
    lines.push("They aren't known to share a machine and a boot, so files are compared by path.")
  }

  lines
}

fn when_saved(title: Str, side: Side) -> List<Text> {
  saving = side.saving else return []
  clock = time.time_of_day(saving.time)
  digits = [clock.hour, clock.minute, clock.second].map(number => number.zero_pad(2))
  ["{title} was saved at {time.date(saving.time)} {digits.join(":")} UTC."]
}

fn Report.ancestry(self, label: Str, launches: [Launch]) -> Text {
  @display.series(label, launches, " < ", each => @process(each))
}

fn Report.process(self, process: Launch) -> Text {
  match process.identity {
    :running(pid, _, _) if @display.secrets.are_unknown_in(process) => "pid {pid}"
    :running(pid, some(name), _) => "{@display.process_name(name)} (pid {pid})"
    :running(pid, none, _) | :out_of_sight(pid) => "pid {pid}"
    :lost => "a lost launcher"
  }
}

fn Report.noise(self, findings: [Finding]) -> Text {
  // Nothing meaningful is passed off as noise.
  proved require every finding in findings { finding.concern.tier is :noise }

  names = findings.map(finding => @subject(finding.difference.subject))
  "Session noise, which --all shows: {names.join(", ")}"
}

fn Report.caveats(self) -> List<Text> {
  // Each part that couldn't be read is named, on either side.
  claim every part in differences.unread_parts(@account.working[0]) {
    result.has(not_compared("working", part))
  }

  claim every part in differences.unread_parts(@account.failing[0]) {
    result.has(not_compared("failing", part))
  }

  var lines = @unread("working", @account.working[0]) + @unread("failing", @account.failing[0])
  if not @account.uncompared.is_empty() {
    names = @account.uncompared.map(name => @subject(:variable(name)))
    lines.push("Not compared: {names.join(", ")} (withheld from a record).")
  }

  if @account.findings.any(each => each.difference.subject is :limit(_) | :folder | :umask) {
    are_running = @working.is_running() and @failing.is_running()
    when = if are_running { "are now" } else { "were when read or saved" }
    lines.push("Folders, limits and masks are as they {when}, and may have changed since launch.")
  }

  lines += @withheld_secrets("working", @working) + @withheld_secrets("failing", @failing)
  if @unknown_secrets() is some(warning) { lines.push(warning) }
  lines
}

fn Report.withheld_secrets(self, name: Str, side: Side) -> List<Text> {
  if side.ancestry.all(process => process.withheld.is_empty()) { return [] }

  // Saving didn't look for copies of a short value whose name only looks secret.
  saved_marks = side.marks()
  is_newly_marked = side.ancestry.any(process => {
    process.withheld.names.any(variable => {
      secrets.is_marked(@display.secrets.marks, variable)
        and not secrets.is_marked(saved_marks, variable)
    })
  })

  copies = if is_newly_marked { "either side's" } else { "the other side's" }
  ["The {name} side's record withholds a secret, so {copies} copies of it may show."]
}

fn Report.unknown_secrets(self) -> Text? {
  holders = @account.unread_ancestors.filter(each => @display.secrets.are_unknown_in(each))
  if holders.is_empty() { return none }

  names = Set.of(holders.map(each => @process(each))).keys()
  "Copies of a secret that only these ancestors hold may show, since their environments couldn't "
    + "be read: {names.join(", ")}."
}

fn Report.unread(self, side: Str, process: Launch) -> List<Text> {
  differences.unread_parts(process).map(unread => not_compared(side, unread))
}

fn not_compared(side: Str, unread: Unread) -> Text {
  "Not compared: the {side} side's {unread.part} ({unread.obstacle.explanation})."
}

fn Report.finding(self, number: Int, finding: Finding) -> Paragraph {
  proved require finding.is_founded(@account.working, @account.failing)

  details = @values(finding.difference) + @selection(finding) + @origin(finding)
  var lines: List<Text> = ["{number}. {@headline(finding.difference)}{@consequence(finding)}"]
  for detail in details { lines.push("   {detail}") }
  Paragraph { lines, try_line: @try_line(finding.difference.subject) }
}

// A command that was masked or escaped would set something else, so it's shown whole or not at all.
fn Report.try_line(self, subject: Subject) -> Text? {
  // A value that the finding hides isn't given away by its command.
  claim if @commands.get(subject) is some(:export(_, value) | :cd(value))
      and hiding.hides_values(subject, @account, @display.secrets) {
    result is none or value == ""
  }

  // Nor is a secret, even one that the quoting would disguise.
  claim if result is not none and @commands.get(subject) is some(:export(_, value) | :cd(value)) {
    value == "" or secrets.is_free_of(system.raw_name_bytes(value), @display.secrets.values)
  }

  command = try @commands.get(subject)
  if hiding.hides_command(subject, command, @account, @display) { return none }
  line = "   try: {command.text()}"
  if @display.can_show_as_is(line) { line } else { none }
}

fn Report.headline(self, difference: Difference) -> Text {
  name = @subject(difference.subject)
  if difference.working is :unset { return "{name} is set only on the failing side" }
  if difference.failing is :unset { return "{name} is set only on the working side" }
  if difference.subject is :arguments { "{name} differ" } else { "{name} differs" }
}

fn Report.consequence(self, finding: Finding) -> Text {
  selection = finding.selection else return ""
  if @display.secrets.is_secret(selection.variable) { return "" }

  noun = selection.wanted.noun
  link = if finding.difference.subject is :folder { "and PATH" } else { "and" }
  match selection.effect() {
    :same => ", {link} selects the same {noun}"
    :other_links => ", {link} reaches the same {noun} by other links"
    :different => ", {link} selects different {noun}"
    :unsure => ", {link} may select different {noun}"
  }
}

fn Report.subject(self, subject: Subject) -> Text {
  if hiding.hides_name(subject, @account, @display.secrets) { return secrets.mask_text }
  match subject {
    :variable(name) | :search_path(name) => @display.word(name)
    :arguments => "The arguments"
    :limit(name) => "The limit on {@display.safe(name)}"
    :folder => "The working folder"
    :umask => "The file creation mask"
  }
}

fn Report.values(self, difference: Difference) -> List<Text> {
  claim if hiding.hides_values(difference.subject, @account, @display.secrets) {
    result.size == 2
      and ["working: not set", "working: empty", "working: hidden"].has(result[0])
      and ["failing: not set", "failing: empty", "failing: hidden"].has(result[1])
  }

  if hiding.hides_values(difference.subject, @account, @display.secrets) {
    return ["working: {presence(difference.working)}", "failing: {presence(difference.failing)}"]
  }

  good = @value(difference.subject, difference.working)
  bad = @value(difference.subject, difference.failing)
  both: List<Text> = [
    @display.excerpts("working: ", good, bad),
    @display.excerpts("failing: ", bad, good),
  ]

  both + match (difference.working, difference.failing) {
    (:entries(first), :entries(second)) => @path_changes(first, second)
    (:words(first), :words(second)) => @list_changes(first, second)
    (:folder(first), :folder(second)) if first.path == second.path => ["they are separate folders"]
    else => []
  }
}

// Says all that may be said of a value that's hidden.
fn presence(value: Value) -> Str {
  match value {
    :unset => "not set"
    :text(texts) if texts.first == "" and texts.last == "" => "empty"
    else => "hidden"
  }
}

// Returns two texts for a variable whose first and last values differ, and otherwise one.
fn Report.value(self, subject: Subject, value: Value) -> List<Text> {
  match value {
    :unset => ["not set"]
    :not_empty => ["hidden"]
    :text(texts) => texts.distinct().map(text => @display.quoted(text))
    :entries(paths) => paths.distinct().map(entries => @path(subject, entries))
    :words(words) => [@display.words(words)]
    :limit(limit) => [
      "{@amount(limit.soft, limit.unit)}, hard limit {@amount(limit.hard, limit.unit)}",
    ]
    :folder(folder) => [@folder(folder)]
    :umask(mask) => [mask.to_radix(8, 4)]
  }
}

fn Report.path(self, subject: Subject, entries: [Text]) -> Text {
  // Only an empty PATH is the working folder. Any other path takes a colon to say so.
  needs_colon = entries == [""] and subject != :search_path("PATH")
  @display.quoted(if needs_colon { ":" } else { entries.join(":") })
}

fn Report.amount(self, number: u64, unit: Str) -> Text {
  if number == launch.unlimited { "unlimited" } else { "{number} {@display.safe(unit)}".trim() }
}

fn Report.folder(self, folder: Folder) -> Text {
  path = folder.path else return "a folder that was removed, or is out of sight"
  @display.word(path)
}

fn Report.path_changes(self, working: Ends<List<Text>>, failing: Ends<List<Text>>) -> List<Text> {
  if not working.differ() and not failing.differ() {
    return @list_changes(working.first, failing.first)
  }

  @list_changes(working.first, failing.first, "first value, ")
    + @list_changes(working.last, failing.last, "last value, ")
}

fn Report.list_changes(self, working: [Text], failing: [Text], prefix: Str = "") -> List<Text> {
  removed = only_in(working, failing)
  added = only_in(failing, working)
  var lines = List<Text>()
  if not removed.is_empty() { lines.push(@display.list("{prefix}only working: ", removed)) }
  if not added.is_empty() { lines.push(@display.list("{prefix}only failing: ", added)) }

  shared_working = only_in(working, removed)
  shared_failing = only_in(failing, added)
  at = shared_working.common_prefix(shared_failing).size
  if shared_working.get(at) is some(first) and shared_failing.get(at) is some(second) {
    lines.push(
      "{prefix}order: working has {@display.word(first)} where failing has {@display.word(second)}"
    )
  }

  lines
}

fn Report.selection(self, finding: Finding) -> List<Text> {
  claim if finding.selection is some(found)
      and hiding.hides_values(:search_path(found.variable), @account, @display.secrets) {
    result.is_empty()
  }

  selection = finding.selection else return []
  if hiding.hides_values(:search_path(selection.variable), @account, @display.secrets) { return [] }

  var lines = List<Text>()
  difference = finding.difference
  if selection.wanted is :programs
      and (difference.working is :unset or difference.failing is :unset) {
    lines.push("without PATH, the search is taken to be {selections.default_path.join(":")}")
  }

  if not selection.choices.is_empty() {
    cause = if selection.doubts.has(:two_values) { ", by the first or the last value" } else { "" }
    lines.push("{selection.wanted.noun} affected{cause}:")
    lines += @display
      .first_few(selection.choices, choice => @choice(choice))
      .map(line => "  {line}")
  }

  lines + @doubts(selection.open_doubts())
}

// Two values and another boot need no line here, since the values and the heading show them.
fn Report.doubts(self, doubts: [Doubt]) -> List<Text> {
  var subfolders = List<Text>(), places = List<Text>()
  for doubt in doubts {
    if doubt is :shared_subfolder(name) { subfolders.push(name) }
    if doubt is :unread(place) { places.push(place) }
  }

  var lines = List<Text>()
  if not subfolders.is_empty() {
    lines.push(@display.list("in more than one folder, and not looked into: ", subfolders))
  } else if doubts.has(:unrecorded_subfolders) {
    lines.push("a record is too old to say whether its folders share a subfolder")
  }

  if doubts.has(:unrecorded) { lines.push("a record doesn't say what its path selected") }
  if not places.is_empty() { lines.push(@display.list("couldn't look in: ", places)) }
  lines
}

fn Report.choice(self, choice: Choice) -> Text {
  outcome = match choice.outcome {
    :replaced(good, bad) => "working finds {@display.word(good)}, failing {@display.word(bad)}"
    :only_working(good) => "working finds {@display.word(good)}, failing nothing"
    :relinked(good, bad) => "one file, as {@display.word(good)} and as {@display.word(bad)}"
    :only_failing(bad) => "working finds nothing, failing {@display.word(bad)}"
  }

  "{@display.word(choice.name)}{if choice.is_named { " (in the command)" } else { "" }}: {outcome}"
}

fn Report.origin(self, finding: Finding) -> List<Text> {
  proved require finding.is_founded(@account.working, @account.failing)

  origin = finding.origin
  lines: List<Text> = if origin.is_complete { [] } else { ["not pinned: {@split_at_top(origin)}"] }
  lines
    + @trail("working", origin.working, finding, @account.working)
    + @trail("failing", origin.failing, finding, @account.failing)
}

// Says where two trails start, if they never had a value in common.
fn Report.split_at_top(self, origin: Origin) -> Text {
  good = @process(@account.working[origin.working.top])
  bad = @process(@account.failing[origin.failing.top])

  // Each side has its own reading of the ancestor at which they meet, if either is a record.
  is_one_process = @account.are_related
    and origin.working.top == @account.working.size - 1
    and origin.failing.top == @account.failing.size - 1

  if is_one_process { return "{good} changed between the two readings" }
  "{good} and {bad} already differ, and nothing above could be compared"
}

fn Report.trail(self, side: Str, trail: Trail, finding: Finding, ancestry: [Launch]) -> List<Text> {
  proved require origins.is_founded(trail, finding.difference.subject, ancestry)

  subject = finding.difference.subject
  var lines = List<Text>()
  for at, change in trail.changes {
    if change.is_pinned() {
      verb = if at == 0 and finding.origin.is_complete { "first appears" } else { "changes again" }
      lines.push("{verb} on the {side} side in {@blame(change, subject, ancestry)}")
    } else {
      lines.push(@gap(side, change, subject, ancestry))
    }
  }

  lines
}

fn Report.blame(self, change: Change, subject: Subject, ancestry: [Launch]) -> Text {
  // A process is blamed only beside its own parent, if both could be read and they really differ.
  proved require change.above == change.below + 1 and change.above < ancestry.size
  proved require differences.differs(ancestry[change.below], ancestry[change.above], subject)

  child = @process(ancestry[change.below])
  parent = @process(ancestry[change.above])
  "{child}, a child of {parent}"
}

fn Report.gap(self, side: Str, change: Change, subject: Subject, ancestry: [Launch]) -> Text {
  above = @process(ancestry[change.above])
  below = @process(ancestry[change.below])
  label = "not pinned: changes on the {side} side between {above} and {below}; can't read "
  @display.series(label, ancestry[change.below + 1..change.above], "; ", process => {
    :unreadable(obstacle) = differences.value_of(process, subject) else {
      panic("a change skips only unreadable ancestors")
    }

    "{@process(process)}: {obstacle.explanation}"
  })
}
