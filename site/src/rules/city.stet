// The city's wards, each of which is built for the Day that it expects.
import ./forecast { Forecast }

pub const ward_count = 12

pub type Ward = Int where 0 <= it < ward_count

// The builders hop across the city, so that no district gets all the new work at once.
const builders_round: [Ward; ward_count] = [5, 2, 9, 6, 0, 11, 4, 3, 8, 7, 1, 10]

pub type City { pub readonly wards: [Forecast; ward_count], next_stop: Ward = 0 }

pub fn City.new() -> City { City { wards: [Forecast {}; ward_count] } }

spec fn City.ward_ahead(self, steps: Ward) -> Ward {
  builders_round[(@next_stop + steps) % ward_count]
}

// Rebuilds the next ward on the builders' round that expects something else and isn't spared, and
// returns it. If there's none, the builders keep their place.
pub fn City.prepare(edit self, forecast: Forecast, spared: [Ward] = []) -> Ward? {
  claim (result is none)
    == every ward in 0..ward_count { old @wards[ward] == forecast or spared.has(ward) }
  claim if result is some(ward) {
    old @wards[ward] != forecast and not spared.has(ward)
  } else {
    identical(self, old self)
  }

  claim every ward in 0..ward_count {
    @wards[ward] == if result == ward { forecast } else { old @wards[ward] }
  }

  // They pass no ward that needed the job, and will start next time from just after this one.
  claim if result is some(ward) {
    any steps in 0..ward_count {
      ward == (old self).ward_ahead(steps)
        and @next_stop == (old @next_stop + steps + 1) % ward_count
        and every fewer in 0..steps {
          old @wards[(old self).ward_ahead(fewer)] == forecast
            or spared.has((old self).ward_ahead(fewer))
        }
    }
  }

  for step in 0..ward_count {
    stop = (@next_stop + step) % ward_count
    ward = builders_round[stop]
    if @wards[ward] == forecast or spared.has(ward) { continue }
    @wards[ward] = forecast
    @next_stop = (stop + 1) % ward_count
    return ward
  }

  none
}
