// Says who has to stay in their workshop in a given week, once every station has been met.
//
// Requirements that differ only in their person are handled together, a word at a time.
import ./people { People, only }
import ./term { Bay, Requirement, Weeks }

// `counts` has each person's number of visits in binary, with bit k of all of them in counts[k].
type Station {
  first_bay: Size,
  end_bay: Size,
  required: People,
  counts: List<People>,
  has_spare: People = 0,  // those with two visits or more
}

// Who visits a station in one of its weeks.
type Visit { station: Size, visitors: People = 0 }

pub type Visits { stations: List<Station>, by_week: List<List<Visit>> }

// Nobody has made a visit until their week is counted.
pub fn Visits.new(bays: [Bay], week_count: Size, requirements: [Requirement]) -> Visits {
  var groups = Map<(Size, Weeks), People>()
  for each in requirements {
    groups.get_or_insert((each.workshop, each.weeks), 0) |= only(each.person)
  }

  var stations = List<Station>(), by_week = List.filled_by(week_count, _ => List<Visit>())
  for (workshop, weeks), required in groups {
    for week in weeks.start..weeks.end { by_week[week].push(Visit { station: stations.size }) }
    stations.push(Station {
      first_bay: bays.partition_point(bay => bay.workshop < workshop),
      end_bay: bays.partition_point(bay => bay.workshop <= workshop),
      required,
      counts: List.filled(u64(weeks.end - weeks.start).bit_width(), u64(0)),
    })
  }

  Visits { stations, by_week }
}

// Returns those for whom this week is their only visit to some station.
pub inline fn Visits.pinned(self, week: Size) -> People {
  var pinned: People = 0
  for visit in @by_week[week] {
    pinned |= visit.visitors & ~@stations[visit.station].has_spare
  }

  pinned
}

pub fn Visits.are_all_made(self) -> Bool {
  @stations.all(station => (station.counts[0] | station.has_spare) == station.required)
}

// Counts these crews, in place of whichever were last counted for the week.
pub inline fn Visits.recount(edit self, week: Size, crews: [People]) {
  for edit visit in @by_week[week] {
    edit station = @stations[visit.station]
    var visitors: People = 0
    for crew in crews[station.first_bay..station.end_bay] { visitors |= crew & station.required }

    // A carry goes on past a bit that was 1, and a borrow past one that was 0.
    gone = visit.visitors & ~visitors
    var ripple = visit.visitors ^ visitors, has_spare: People = 0
    for at, edit word in station.counts {
      (word, ripple) = (word ^ ripple, ripple & (word ^ gone))
      if at > 0 { has_spare |= word }
    }

    (visit.visitors, station.has_spare) = (visitors, has_spare)
  }
}
