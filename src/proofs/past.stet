// Why a file's first lines are the start of its text.
part of past

proof fn first_lines_start_text(text: Str, count: Int) {
  require 0 <= count <= text.split_inclusive('\n').size
  claim text.starts_with(text.split_inclusive('\n')[..count].join(""))

  lines_rejoin(text)
  joining_fewer_lines(text.split_inclusive('\n'), count)
}

proof fn lines_rejoin(text: Str) {
  decreases text.size
  claim text.split_inclusive('\n').join("") == text

  if text.find('\n') is some(at) { lines_rejoin(text[at + 1..]) }
}

proof fn joining_fewer_lines(file_lines: [[u8]], count: Int) {
  require 0 <= count <= file_lines.size
  claim file_lines.join("").starts_with(file_lines[..count].join(""))
}
