// Works out what follows from limits on dates, in another way than the program does.
import ./english { Limit, unlimited, year_zero }

// The most years that there can be from each date to each other one.
pub type Deductions { dates: List<Text>, most: List<List<Int>> }

// This is the Floyd-Warshall algorithm. It returns none if a date has to come before itself.
pub fn deduce(limits: [Limit]) -> Deductions? {
  dates = Set.of(limits.map(limit => limit.earlier)).keys()
  var most = List.filled(dates.size, List.filled(dates.size, unlimited))
  for limit in limits {
    edit cell = most[position(dates, limit.earlier)][position(dates, limit.later)]
    cell = min(cell, limit.most)
  }

  for via in 0..dates.size {
    for a in 0..dates.size {
      for b in 0..dates.size { most[a][b] = min(most[a][b], most[a][via] + most[via][b]) }
      if most[a][a] < 0 { return none }
    }
  }

  Deductions { dates, most }
}

fn position(dates: [Text], date: Str) -> Int {
  dates.find_where(it => it == date) else panic("no scrap says when {date}")
}

pub fn Deductions.earliest(self, date: Str) -> Int {
  -@most[position(@dates, date)][position(@dates, year_zero)]
}

// Returns the year of a date, if only one is possible.
pub fn Deductions.year(self, date: Str) -> Int? {
  latest = @most[position(@dates, year_zero)][position(@dates, date)]
  if latest == @earliest(date) { latest } else { none }
}
