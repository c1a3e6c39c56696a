// How a mark, a declaration or a search names fields.
import ./fields { FieldPath }

// A path in which "*" stands for any one name.
pub type Pattern = List<Text>

// Whether the path is that of a field which the pattern names, or is below one.
pub fn matches(pattern: [Text], path: FieldPath) -> Bool {
  claim result == covers(pattern, path)

  if pattern.size > path.size { return false }
  for i, name in pattern {
    if name != "*" and name != path[i] { return false }
  }

  true
}

pub spec fn covers(pattern: [Text], path: [Text]) -> Bool {
  pattern.size <= path.size
    and every i in 0..pattern.size { pattern[i] == "*" or pattern[i] == path[i] }
}
