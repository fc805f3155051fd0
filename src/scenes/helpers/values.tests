// Gives a variable several values, and says by a plain model how a report shows them.
import /src/fake_proc { Process }

// A value, and what it comes to as a search path.
pub table SampleValue | text: Str | path: Str {
  a                   | "/a"      | "/a"
  a_again             | "/a:/a"   | "/a"
  b                   | "/b"      | "/b"
  empty               | ""        | ""
}

// How the report shows a variable that's given these values. Two are alike just if this is.
pub fn shown_as(name: Str, values: [SampleValue]) -> Text {
  if values.is_empty() { return "not set" }
  quoted = values.map(value => "\"{if name == "PATH" { value.path } else { value.text }}\"")
  (first, last) = (quoted[0], quoted[quoted.size - 1])
  if first == last { first } else { "{first}, then {last}" }
}

// Gives the process one variable, once for each of the values.
pub fn process_with_values(process: Process, name: Str, values: [SampleValue]) -> Process {
  Process { ..process, environment: values.map(value => "{name}={value.text}") }
}
