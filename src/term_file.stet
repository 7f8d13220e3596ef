// Reads a term file, whose lines look like "workshop Welding: 4, 4". README.md has the format.
import unicode
import ./lines { FileError, Mistake, items, read_number, read_people, read_person }
import ./people { People, Person, has, max_people, only }
import ./term { Bay, Closure, Requirement, Term, Weeks, max_weeks }

// A line's first word. Lines are applied in this order, so they can be written in any.
table Keyword | has_subject: Bool | example: Str {
  weeks       | false             | "weeks: 10"
  apprentices | false             | "apprentices: Ada, Ben"
  workshop    | true              | "workshop Welding: 4, 4"
  apart       | false             | "apart: Ada, Ben"
  absent      | true              | "absent Ada: 3, 5-6"
  leaves      | true              | "leaves Ada: after week 4"
  required    | true              | "required Welding, weeks 1-4: Ada, Ben"
  closed      | true              | "closed Welding: 3, 5-6"
}

// A line of the form "keyword subject: value".
type Entry { line: Int, keyword: Keyword, subject: Str, value: Str }

// `last_weeks` has the week after which each leaver goes.
type Reader { term: Term = Term {}, last_weeks: Map<Int, Size> = Map() }
  claim @term.present.size <= max_weeks

pub fn parse(text: Str) -> Term {
  claim if succeeds { result.week_count() <= 520 }

  var entries = List<Entry>()
  for index, line in text.lines() {
    lines.check_is_one_line(line, index + 1)
    content = lines.content(line)
    if content.is_empty() { continue }
    entry = read_entry(index + 1, content) catch mistake {
      fail FileError { line: index + 1, message: mistake.message }
    }

    entries.push(entry)
  }

  for needed in [Keyword.weeks, Keyword.apprentices, Keyword.workshop] {
    if not entries.any(entry => entry.keyword == needed) {
      fail FileError { line: none, message: "it needs a line like \"{needed.example}\"" }
    }
  }

  var reader = Reader {}
  for entry in entries.sorted_by(each => Int(each.keyword)) {
    reader.apply(entry) catch mistake {
      fail FileError { line: entry.line, message: mistake.message }
    }
  }

  reader.term
}

fn read_entry(line: Int, content: Str) -> Entry {
  (head, tail) = content.cut(':')
  word = head.words().first() else ""
  keyword = Keyword.from_name(word.lower_ascii()) else fail Mistake {
    message: "a line has to start with one of: {Keyword.all.map(each => each.name).join(", ")}",
  }

  subject = unicode.trim(head[word.size..])
  value = unicode.trim(tail else fail malformed(keyword))
  if items(value).is_empty() or subject.is_empty() == keyword.has_subject {
    fail malformed(keyword)
  }

  Entry { line, keyword, subject, value }
}

fn malformed(keyword: Keyword) -> Mistake {
  Mistake { message: "expected a line like \"{keyword.example}\"" }
}

fn Reader.apply(edit self, entry: Entry) {
  match entry.keyword {
    :weeks => @set_weeks(entry.value)
    :apprentices => for name in items(entry.value) { @add_apprentice(name) }
    :workshop => @add_workshop(entry.subject, entry.value)
    :apart => @keep_apart(read_people(@term, entry.value))
    :absent => @add_absences(entry.subject, entry.value)
    :leaves => @add_leaver(entry.subject, entry.value)
    :required => @add_requirements(entry.subject, entry.value)
    :closed => @add_closures(entry.subject, entry.value)
  }
}

fn Reader.set_weeks(edit self, number: Str) {
  too_long = Mistake { message: "a term can have at most {max_weeks} weeks" }
  count = lines.read_size(number) else fail too_long
  if count > max_weeks { fail too_long }
  if @term.week_count() > 0 {
    fail Mistake { message: "the number of weeks is given twice" }
  }

  if count == 0 { fail Mistake { message: "a term needs at least one week" } }
  @term.present = List.filled(count, u64(0))
}

fn Reader.add_apprentice(edit self, name: Str) {
  check_name(name)
  if is_everyone(name) {
    fail Mistake { message: "an apprentice can't be called \"{name}\"" }
  }

  if @term.find_apprentice(name) is not none { fail Mistake { message: "{name} is listed twice" } }
  if @term.apprentices.size == max_people {
    fail Mistake { message: "a term can have at most {max_people} apprentices" }
  }

  for edit present in @term.present { present |= only(@term.apprentices.size) }
  @term.apprentices.push(name)
}

fn Reader.add_workshop(edit self, name: Str, sizes: Str) {
  check_name(name)
  if @term.find_workshop(name) is not none { fail Mistake { message: "{name} is listed twice" } }
  for size in items(sizes) {
    @term.bays.push(Bay { workshop: @term.workshops.size, size: read_number(size) })
  }

  @term.workshops.push(name)
}

// A name has to read back from a plan file as itself.
fn check_name(name: Str) {
  if name.is_empty() { fail Mistake { message: "a name is missing" } }
  if name.char_list().any(c => c is ',' | ':' or c.is_unsafe_to_print()) {
    fail Mistake { message: "a name can't have a comma, a colon or a control character" }
  }
}

fn Reader.keep_apart(edit self, group: People) {
  // Every two of the group are marked, no other pair is, and no earlier line's mark is lost.
  claim if succeeds {
    every a: Person, b: Person {
      has_bit(@term.apart[a], b)
        == (has_bit((old self).term.apart[a], b)
          or (a != b and has_bit(group, a) and has_bit(group, b)))
    }
  }

  if group.count_ones() < 2 { fail malformed(:apart) }
  for person in 0..max_people {
    if has(group, person) { @term.apart[person] |= group & ~only(person) }
  }
}

fn Reader.add_absences(edit self, name: Str, list: Str) {
  person = read_person(@term, name)
  for item in items(list) {
    weeks = @read_weeks(item)
    for week in weeks.start..weeks.end { @term.present[week] &= ~only(person) }
  }
}

fn Reader.add_leaver(edit self, name: Str, when: Str) {
  person = read_person(@term, name)
  lowered = when.lower_ascii()
  last_week = read_number(lowered.strip_prefix("after week ") else fail malformed(:leaves))
  if last_week > @term.week_count() { fail @no_such_week(last_week) }
  if @last_weeks.has(person) { fail Mistake { message: "{name} leaves twice" } }
  @last_weeks[person] = last_week
  for week in last_week..@term.week_count() { @term.present[week] &= ~only(person) }
}

fn Reader.add_requirements(edit self, subject: Str, who: Str) {
  (name, when) = subject.cut(',')
  workshop = lines.read_workshop(@term, unicode.trim(name))
  var weeks = Weeks { start: 0, end: @term.week_count() }
  if when is some(phrase) {
    (word, some(numbers)) = unicode.trim(phrase).cut(' ') else fail malformed(:required)
    if word.lower_ascii() is not "week" | "weeks" { fail malformed(:required) }
    weeks = @read_weeks(numbers)
  }

  @require_of(@read_group(who), workshop, weeks)
}

fn Reader.require_of(edit self, group: People, workshop: Size, weeks: Weeks) {
  // The station is added for all of the group who don't leave first, and for nobody else. No
  // earlier line's station is lost.
  claim @adds_station(old self, people.members_of(group), workshop, weeks)

  for person in people.members(group) {
    leaves_first = @last_weeks.get(person) is some(last_week) and last_week < weeks.end
    if not leaves_first {
      @term.requirements.push_unique(Requirement { person, workshop, weeks })
    }
  }
}

spec fn Reader.adds_station(
  self,
  before: Reader,
  group: [Int],
  workshop: Int,
  weeks: Weeks,
) -> Bool {
  every each: Requirement {
    stays = (before.last_weeks.get(each.person) else weeks.end) >= weeks.end
    @term.requirements.has(each)
      == (before.term.requirements.has(each)
        or (each.workshop == workshop and each.weeks == weeks and group.has(each.person) and stays))
  }
}

fn Reader.add_closures(edit self, name: Str, list: Str) {
  if name.has(',') {
    fail Mistake { message: "expected one whole workshop, but found \"{name}\"" }
  }

  workshop = lines.read_workshop(@term, name)
  for item in items(list) { @close(workshop, @read_weeks(item)) }
}

fn Reader.close(edit self, workshop: Size, weeks: Weeks) {
  // Just that workshop is closed, for just those weeks, and no earlier closure is lost.
  claim every each: Closure {
    @term.closures.has(each)
      == ((old self).term.closures.has(each)
        or (each.workshop == workshop and weeks.start <= each.week < weeks.end))
  }

  for week in weeks.start..weeks.end { @term.closures.add(Closure { workshop, week }) }
}

// Reads "Ada, Ben", "everyone" or "everyone except Ada, Ben".
fn Reader.read_group(self, who: Str) -> People {
  // All who are named after "except" are let off, and nobody else is.
  claim if succeeds {
    every person: Person {
      is_on_list = person < @term.apprentices.size
      has_bit(result, person)
        == if who.lower_ascii() == "everyone" {
          is_on_list
        } else if who.lower_ascii().starts_with("everyone except ") {
          is_on_list and not any name in items(who["everyone except ".size..]) {
            @term.find_apprentice(name) == person
          }
        } else {
          any name in items(who) { @term.find_apprentice(name) == person }
        }
    }
  }

  if not is_everyone(who) { return read_people(@term, who) }
  @term.everyone() & ~read_people(@term, who[min(who.size, everyone_except.size)..])
}

const everyone_except = "everyone except "

fn is_everyone(who: Str) -> Bool {
  lowered = who.lower_ascii()
  lowered == "everyone" or lowered.starts_with(everyone_except)
}

// Reads "3" or "5-6".
fn Reader.read_weeks(self, text: Str) -> Weeks {
  (from, to) = text.cut('-')
  first = read_number(from)
  last = read_number(to else from)
  for week in [first, last] {
    if not 1 <= week <= @term.week_count() { fail @no_such_week(week) }
  }

  if last < first {
    fail Mistake { message: "weeks {first}-{last} run backward" }
  }

  Weeks { start: first - 1, end: last }
}

fn Reader.no_such_week(self, week: Int) -> Mistake {
  Mistake { message: "there's no week {week} in a term of {@term.week_count().with_noun("week")}" }
}
