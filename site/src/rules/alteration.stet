// What has changed in a ward that was rebuilt.
import ./forecast { District, Forecast, Signal }

// What has become of a ward's place, or of its signal. One is given up only if none replaces it.
pub type Shift<T> = kept | taken_up(T) | given_up(T)

pub type Alteration = new_building | same_building(place: Shift<District>, greeting: Shift<Signal>)

pub fn Alteration.of(before: Forecast, after: Forecast) -> Alteration {
  // A ward's kind of building goes by what it expects to come, and by nothing else.
  claim (result == :new_building) == (before.arrival != after.arrival)
  claim if result is :same_building(place, greeting) {
    is_true_of(place, before.place, after.place)
      and is_true_of(greeting, before.greeting, after.greeting)
  }

  if before.arrival != after.arrival { return :new_building }
  :same_building(shift_of(before.place, after.place), shift_of(before.greeting, after.greeting))
}

spec fn is_true_of<T: Equal + Copy + Owned>(shift: Shift<T>, before: T?, after: T?) -> Bool {
  match shift {
    :kept => before == after
    :taken_up(answer) => before != answer and after == answer
    :given_up(answer) => before == answer and after is none
  }
}

fn shift_of<T: Equal + Copy + Owned>(before: T?, after: T?) -> Shift<T> {
  match (before, after) {
    (_, some(answer)) if before != after => :taken_up(answer)
    (some(answer), none) => :given_up(answer)
    else => :kept
  }
}
