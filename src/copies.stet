// Refuses an old plan that gives a week twice, since nobody knows which copy is right. This looks
// at the whole file, where the readers stop at the end of their weeks.
import ./lines { FileError }
import ./old_lines { Line }

// Only weeks 1 to `used` count.
pub fn check(text: Str, used: Int) {
  spec file_lines = text.split_inclusive('\n')
  claim succeeds == every at in 0..file_lines.size { not is_repeat(file_lines, at, used) }
  claim if fails FileError(error) {
    error.line is some(line)
      and is_repeat(file_lines, line - 1, used)
      and every at in 0..line - 1 { not is_repeat(file_lines, at, used) }
  }

  headings = text.split_inclusive('\n').map(line => Line.of(line).week_number())
  for at, heading in headings {
    if heading is some(week) and 1 <= week <= used and headings[..at].find(heading) is some(first) {
      message = "week {week} is on line {first + 1} too. Keep just one copy of it"
      fail FileError { line: at + 1, message }
    }
  }
}

spec fn is_repeat(file_lines: [Str], at: Int, used: Int) -> Bool {
  file_lines.get(at) is some(line)
    and Line.of(line).week_number() is some(week)
    and 1 <= week <= used
    and any earlier in 0..at { Line.of(file_lines[earlier]).week_number() == week }
}
