// All that a replan takes from a plan that was printed earlier.
import ./copies
import ./old_lines { Line }
import ./past { Past }
import ./plan { Week }
import ./posted { Posted }
import ./term { Term }

pub data OldPlan {
  past: Past,
  posted: Posted?,      // only for `--keep` and `--moves`
  outline: List<Week>,  // every week, as a place for a search to start from
}

// The first `past_count` weeks are the past. A second copy of a week is reported first, then any
// slip in the past, and then any in the posted weeks.
pub fn read(term: Term, text: Str, past_count: Size, uses_posted: Bool) -> OldPlan {
  require past_count <= term.week_count()

  last_used = if uses_posted { max(past_count, posted.last_week(term, text)) } else { past_count }
  copies.check(text, last_used)
  so_far = past.read(term, text, past_count)
  timetable = if uses_posted { some(posted.read(term, text, so_far)) } else { none }
  OldPlan { past: so_far, posted: timetable, outline: read_outline(term, text) }
}

// Lines that make no sense are passed over, since those after the past needn't be right.
fn read_outline(term: Term, text: Str) -> List<Week> {
  var weeks = List<Week>()
  for written in text.lines() {
    line = Line.of(written)
    if line is :heading(_) {
      weeks.push([])
    } else if not weeks.is_empty() and line.crew_in(term) is some(crew) {
      weeks[weeks.size - 1].push(crew)
    }
  }

  weeks
}
