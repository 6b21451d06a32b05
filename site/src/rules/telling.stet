// A telling is one play of a drill. Only its decisions are kept, and its past is played again from
// them.
import ./drill { Drill }
import ./game { Decision, Game, Minutes }

// The game that some decisions lead to, and the game as it was just after each one that counted.
pub data Replay { game: Game, evenings: List<Game> }

// A decision that's refused is passed over.
pub fn Replay.of(drill: Drill, decisions: [Decision]) -> Replay {
  var game = Game(drill), evenings = List<Game>()
  for decision in decisions {
    game = morning_after(game)
    game.decide(decision) catch _ { continue }
    evenings.push(game)
  }

  Replay { game, evenings }
}

pub fn Replay.decisions(self) -> List<Decision> {
  @evenings.map(evening => minutes_of(evening).decision)
}

// An evening gives way to the next season, or to the Day. Any other game stays as it is.
pub fn morning_after(take game: Game) -> Game {
  if game.stage is :adjourned(_) {
    game.go_on() catch _ { never }
  }

  game
}

fn minutes_of(evening: Game) -> Minutes {
  :adjourned(minutes) = evening.stage else panic("an evening has its minutes")
  minutes
}

// A telling gets its number when it's finished.
pub data Telling { drill: Drill, decisions: List<Decision>, number: Int? = none }

// The evening of each decided season, oldest first, and then the Day of a finished telling.
pub fn Telling.entries(self) -> List<Game> {
  Replay { game, evenings } = take Replay.of(@drill, @decisions)
  day = morning_after(game)
  if @number is not none and day.stage is :over { evenings + [day] } else { evenings }
}

// The first season that both have decided, and decided differently.
pub fn Telling.differs_from(self, other: Telling) -> Int? {
  for at in 0..min(@decisions.size, other.decisions.size) {
    if @decisions[at] != other.decisions[at] { return at + 1 }
  }

  none
}

// The entry of a telling that's being looked at.
pub type Look { pub readonly telling: Telling, entries: List<Game>, pub readonly at: Int }
  claim 0 <= @at < @entries.size

// Returns none if the telling has no such entry.
pub fn Look.of(telling: Telling, at: Int) -> Look? {
  entries = telling.entries()
  if 0 <= at < entries.size { Look { telling, entries, at } } else { none }
}

pub fn Look.game(self) -> Game { @entries[@at] }

pub fn Look.can_step(self, steps: Int) -> Bool { 0 <= @at + steps < @entries.size }

pub fn Look.step(edit self, steps: Int) {
  if @can_step(steps) { @at += steps }
}
