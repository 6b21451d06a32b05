// The ending depends on what everyone expects when the probe comes through.
import ./count { Consensus, Count, is_agreed }
import ./drill { Drill }
import ./forecast { Arrival }
import ./game { Game }

pub table Ending | title: Str {
  hello          | "Hello"
  reception      | "A Very Long Speech"
  wrong_door     | "The Wrong Door"
  trophy         | "The Trophy"
  rear_guard     | "The Rear Guard"
  idol           | "The God on a String"
  schism         | "The God Who Got Lost"
  near_miss      | "The Smallest Apocalypse"
  lifeless       | "No Signs of Life"
  fence          | "The Fence"
  minutes        | "Any Other Business"
  symposium      | "The Symposium"
  footnote       | "A Matter of Opinion"
}

table ending_for(arrival: Arrival?, is_right_place: Bool, is_right_greeting: Bool) -> Ending {
  :visitor  | true  | true  => :hello
  :visitor  | true  | false => :reception
  :visitor  | false | _     => :wrong_door
  :beast    | true  | _     => :trophy
  :beast    | false | _     => :rear_guard
  :god      | true  | _     => :idol
  :god      | false | _     => :schism
  :collapse | true  | _     => :near_miss
  :collapse | false | _     => :lifeless
  :nothing  | true  | _     => :fence
  :nothing  | false | _     => :minutes
  none      | true  | _     => :symposium
  none      | false | _     => :footnote
}

pub fn Ending.of(consensus: Consensus, drill: Drill) -> Ending {
  // The best ending takes being right about everything, and being right is enough.
  claim (result == :hello)
    == (consensus
      == Consensus { arrival: :visitor, place: drill.site, greeting: drill.listens_for })

  // The probe is only harpooned by people who expected a beast, in the place where it came.
  claim (result == :trophy) == (consensus.arrival == :beast and consensus.place == drill.site)

  ending_for(
    consensus.arrival,
    consensus.place == drill.site,
    consensus.greeting == drill.listens_for,
  )
}

// The ending that the game would have if the probe came through now.
pub fn outcome(game: Game) -> Ending {
  // Between them, these settle each of the thirteen endings.
  claim (result is :hello | :reception | :wrong_door) == is_agreed(game, :visitor_comes)
  claim (result is :trophy | :rear_guard) == is_agreed(game, :beast_comes)
  claim (result is :idol | :schism) == is_agreed(game, :god_comes)
  claim (result is :near_miss | :lifeless) == is_agreed(game, :collapse_comes)
  claim (result is :fence | :minutes) == is_agreed(game, :nothing_comes)
  claim (result is :hello | :reception | :trophy | :idol | :near_miss | :fence | :symposium)
    == is_agreed(game, game.drill.answer(:place))
  claim if result is :hello | :reception {
    (result == :hello) == is_agreed(game, game.drill.answer(:greeting))
  }

  Ending.of(Count.of(game).consensus(), game.drill)
}
