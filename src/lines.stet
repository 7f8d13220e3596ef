// What term files and plan files have in common: comments, names and lists.
import unicode
import ./people { People, Person, has, only }
import ./term { Term }

// Something that's wrong with the line that's being read.
pub data Mistake { message: Text }

// Something that's wrong with a file, on the given line if it's on any one.
pub data FileError { line: Int?, message: Text }

// Returns the line without its comment, or any space around it.
pub fn content(line: Str) -> Str { unicode.trim(line.cut('#').0) }

// An editor may show what follows one of these as a new line, so a comment mustn't swallow it.
pub fn check_is_one_line(line: Str, number: Int) {
  inner = unicode.trim(line).char_list()
  if inner.any(c => c is '\r' | '\u{b}' | '\u{c}' | '\u{85}' | '\u{2028}' | '\u{2029}') {
    message = "this line has an unusual line break in it. Lines have to end with LF or CR LF"
    fail FileError { line: number, message }
  }
}

// Splits a list at its commas. It may end with one.
pub fn items(list: Str) -> List<Str> {
  var found = list.split(',').map(item => unicode.trim(item))
  if found.last() == "" { _ = found.pop() }
  found
}

pub fn read_number(text: Str) -> Size {
  read_size(text) else fail Mistake { message: "{unicode.trim(text)} is too large" }
}

// Returns none for a number that's too large to be a size.
pub fn read_size(text: Str) -> Size? {
  digits = unicode.trim(text)
  if digits.is_empty() or not digits.bytes.all(byte => byte.is_digit()) {
    fail Mistake { message: "expected a number, but found \"{digits}\"" }
  }

  Size.of(try digits.parse_digits(10))
}

pub fn read_person(term: Term, name: Str) -> Person {
  term.find_apprentice(name)
    else fail Mistake { message: "\"{name}\" isn't one of the term's apprentices" }
}

pub fn read_people(term: Term, list: Str) -> People {
  // The group has everyone who's named, and nobody else.
  claim if succeeds {
    every person: Person {
      has_bit(result, person) == any name in items(list) { term.find_apprentice(name) == person }
    }
  }

  var group: People = 0
  for name in items(list) {
    person = read_person(term, name)
    if has(group, person) { fail Mistake { message: "{name} is listed twice" } }
    group |= only(person)
  }

  group
}

pub fn read_workshop(term: Term, name: Str) -> Size {
  term.find_workshop(name)
    else fail Mistake { message: "\"{name}\" isn't one of the term's workshops" }
}
