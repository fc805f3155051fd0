// Patterns for the names of variables, in which * stands for any text.

pub fn any_matches(patterns: [Text], name: Str) -> Bool {
  patterns.any(pattern => matches(pattern, name))
}

pub fn matches(pattern: Str, name: Str) -> Bool {
  (prefix, some(after_prefix)) = pattern.cut('*') else return pattern == name
  var rest = name.strip_prefix(prefix) else return false
  parts = after_prefix.split('*').list()
  for at, part in parts {
    if at == parts.size - 1 { return rest.ends_with(part) }
    rest = rest.cut_text(part).1 else return false
  }

  true
}
