// How a plan differs from the posted timetable. It's all worked out afresh from the finished crews.
import ./people { Person, has, max_people, only }
import ./places { crew_number, is_at, label_text }
import ./plan { Crew, Week }
import ./posted { Posted }
import ./term { Term }

// Returns none if the person has no posted crew that week, or if the term no longer has it.
pub fn posted_bay(term: Term, posted: Posted, week: Size, person: Person) -> Size? {
  claim if result is some(bay) { bay < term.bays.size }
  claim every bay in 0..term.bays.size {
    (result == bay) == is_posted_in(term, posted, week, person, bay)
  }

  place = try posted.place(week, person)
  var number = 0
  for at, bay in term.bays {
    invariant number == term.bays[..at].count(other => other.workshop == place.workshop)

    if bay.workshop != place.workshop { continue }
    number += 1
    if number == place.number {
      prove every later in at + 1..term.bays.size { not is_at(term, later, place) } by {
        numbers_rise(term, at, later)
      }

      return at
    }
  }

  none
}

// Returns the posted weeks, with just those who are present and whose crews the term still has.
pub fn as_posted(term: Term, posted: Posted) -> List<Week> {
  claim result.size == posted.weeks.size
  claim every at, crews in result { is_as_posted(term, posted, posted.start + at, crews) }

  List.filled_by(posted.weeks.size, at => week_as_posted(term, posted, posted.start + at))
}

fn week_as_posted(term: Term, posted: Posted, week: Size) -> Week {
  claim is_as_posted(term, posted, week, result)

  present = term.present[week]
  var crews = List.filled(term.bays.size, u64(0))
  for person in 0..max_people {
    invariant every bay, crew in crews {
      every each: Person {
        has_bit(crew, each)
          == (each < person
            and has_bit(present, each)
            and is_posted_in(term, posted, week, each, bay))
      }
    }

    if has(present, person) and posted_bay(term, posted, week, person) is some(bay) {
      crews[bay] |= only(person)
    }
  }

  plan.in_workshops(term.bays, crews)
}

// Returns none if the person is away.
pub fn bay_of(crews: Week, person: Person) -> Size? {
  claim result == crews.find_where(crew => has_bit(crew.members, person))

  crews.find_where(crew => has(crew.members, person))
}

pub fn count(term: Term, posted: Posted, weeks: [Week]) -> Int {
  claim result == move_count(term, posted, weeks)

  var total = 0
  for person in 0..term.apprentices.size {
    for week in posted.start..posted.end() {
      if is_move(term, posted, weeks, week, person) { total += 1 }
    }
  }

  total
}

fn is_move(term: Term, posted: Posted, weeks: [Week], week: Size, person: Person) -> Bool {
  claim result == is_moved(term, posted, weeks, week, person)

  from = posted.place(week, person) else return false
  bay = bay_of(weeks[week], person) else return false
  places.of_bay(term, bay) != from
}

// Returns the lines that end the summary.
pub fn write(term: Term, posted: Posted, weeks: [Week]) -> Text {
  claim result == moves_text(term, posted, weeks)

  var text = "  Moves: {count(term, posted, weeks)}\n"
  for person in 0..term.apprentices.size { text.add(write_person(term, posted, weeks, person)) }
  text
}

fn write_person(term: Term, posted: Posted, weeks: [Week], person: Person) -> Text {
  claim result == person_text(term, posted, weeks, person)

  var text = ""
  for week in posted.start..posted.end() { text.add(write_line(term, posted, weeks, week, person)) }
  text
}

fn write_line(term: Term, posted: Posted, weeks: [Week], week: Size, person: Person) -> Text {
  claim result == line_text(term, posted, weeks, week, person)

  bay = bay_of(weeks[week], person) else return ""
  to = places.of_bay(term, bay)
  who = "    {term.apprentices[person]} in week {week + 1}: "
  from = posted.place(week, person) else return who + "added to " + to.label(term) + "\n"
  if from == to {
    ""
  } else {
    who + "from " + from.label(term) + " to " + to.label(term) + "\n"
  }
}

// A move is someone who had a crew in a posted week, and is now in another.
pub spec fn is_moved(term: Term, posted: Posted, weeks: [Week], week: Int, person: Int) -> Bool {
  posted.place_at(week, person) is some(from)
    and bay_in(weeks, week, person) is some(bay)
    and not is_at(term, bay, from)
}

pub spec fn move_count(term: Term, posted: Posted, weeks: [Week]) -> Int {
  range_list(0, term.apprentices.size).sum(person => {
    posted_weeks(posted).count(week => is_moved(term, posted, weeks, week, person))
  })
}

spec fn posted_weeks(posted: Posted) -> [Int] {
  range_list(posted.start, posted.start + posted.weeks.size)
}

pub spec fn bay_in(weeks: [Week], week: Int, person: Int) -> Int? {
  crews = try weeks.get(week)
  crews.find_where(crew => has_bit(crew.members, person))
}

pub spec fn is_posted_in(term: Term, posted: Posted, week: Int, person: Int, bay: Int) -> Bool {
  posted.place_at(week, person) is some(place) and is_at(term, bay, place)
}

// Each bay has just those who were posted there, and aren't away.
pub spec fn is_as_posted(term: Term, posted: Posted, week: Int, crews: [Crew]) -> Bool {
  present = term.present.get(week) else 0
  crews.size == term.bays.size and every bay, crew in crews {
    crew.workshop == term.bays[bay].workshop and every person: Person {
      has_bit(crew.members, person)
        == (has_bit(present, person) and is_posted_in(term, posted, week, person, bay))
    }
  }
}

proof fn numbers_rise(term: Term, at: Int, later: Int) {
  require 0 <= at < later < term.bays.size
  claim if term.bays[at].workshop == term.bays[later].workshop {
    crew_number(term, at) < crew_number(term, later)
  }
}

// The count, and then a line for each move and each addition, by person and then by week.
pub spec fn moves_text(term: Term, posted: Posted, weeks: [Week]) -> [u8] {
  "  Moves: {move_count(term, posted, weeks)}\n" + range_list(0, term.apprentices.size)
    .flat_map(person => person_text(term, posted, weeks, person))
}

spec fn person_text(term: Term, posted: Posted, weeks: [Week], person: Int) -> [u8] {
  posted_weeks(posted).flat_map(week => line_text(term, posted, weeks, week, person))
}

spec fn line_text(term: Term, posted: Posted, weeks: [Week], week: Int, person: Int) -> [u8] {
  at = bay_in(weeks, week, person) else return ""
  who = "    " + term.name_of(person) + " in week {week + 1}: "
  to = label_text(term, term.bays.get(at)?.workshop else 0, crew_number(term, at))
  from = posted.place_at(week, person) else return who + "added to " + to + "\n"
  if not is_moved(term, posted, weeks, week, person) { return "" }
  who + "from " + label_text(term, from.workshop, from.number) + " to " + to + "\n"
}
