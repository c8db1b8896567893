// Reads the fields of a report's lines, for the scripts here and for the tests in src/.

fn value(line: Str, field: Str) -> Str {
  word = line.words().first_where(each => each.starts_with("{field}=")) else panic("no such field")
  word[field.size + 1..]
}

// The time in a field such as `took=1.250`, in microseconds.
pub fn micros(line: Str, field: Str) -> Int {
  value(line, field).replace(".", "").to_int() else panic("not a time")
}

// The number in a field such as `slots=2`.
pub fn count(line: Str, field: Str) -> Int { value(line, field).to_int() else panic("not a count") }
