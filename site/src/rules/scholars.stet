// The scholars, what they have put in print, and how they choose a side.
import ./theory { School, Standing }

type Weight = Int where 1 <= it <= 4

// The last three columns are how much a scholar minds each unexplained fact, each patch, and each
// pamphlet of their own that they would have to take back.
pub table Scholar | title: Str         | rigor: Weight | taste: Weight | pride: Weight {
  nautilus        | "Provost Nautilus" | 2             | 1             | 4
  limpet          | "Dame Limpet"      | 2             | 1             | 3
  urchin          | "Colonel Urchin"   | 2             | 1             | 2
  whelk           | "Brother Whelk"    | 2             | 3             | 2
  krill           | "Professor Krill"  | 3             | 1             | 2
  cuttle          | "Doctor Cuttle"    | 4             | 2             | 1
  elver           | "Miss Elver"       | 3             | 2             | 1
}

// All but an insult are in praise of their school. A signature is a name on the Academy's
// endorsement, and a conversion also renounces the school that its author has left.
pub type Genre = defense | signature | insult | conversion(left: School)

// The season is 0 for what was published before the noise began.
pub data Pamphlet { author: Scholar, genre: Genre, school: School, season: Int = 0 }

pub const early_works: List<Pamphlet> = [
  Pamphlet { author: :nautilus, genre: :defense, school: :roof },
  Pamphlet { author: :nautilus, genre: :insult, school: :upstairs },
  Pamphlet { author: :limpet, genre: :defense, school: :roof },
  Pamphlet { author: :limpet, genre: :signature, school: :roof },
  Pamphlet { author: :urchin, genre: :defense, school: :worm },
  Pamphlet { author: :urchin, genre: :defense, school: :roof },
  Pamphlet { author: :whelk, genre: :defense, school: :singer },
  Pamphlet { author: :whelk, genre: :defense, school: :roof },
  Pamphlet { author: :krill, genre: :defense, school: :crack },
  Pamphlet { author: :krill, genre: :defense, school: :roof },
  Pamphlet { author: :cuttle, genre: :insult, school: :upstairs },
  Pamphlet { author: :elver, genre: :defense, school: :upstairs },
  Pamphlet { author: :elver, genre: :defense, school: :roof },
]

// Whether its author would have to take the pamphlet back in order to belong to this school.
pub fn Pamphlet.embarrasses(self, school: School) -> Bool {
  if @genre == :insult { @school == school } else { @school != school }
}

// Why a scholar dislikes a theory, in points.
pub data Doubt { facts: Int, patches: Int, words: Int }

pub fn Doubt.total(self) -> Int { @facts + @patches + @words }

// A fact that a theory gets wrong counts twice as much as one that it's silent on.
pub fn Scholar.doubt(self, standing: Standing, press: [Pamphlet]) -> Doubt {
  words = press.count(pamphlet => pamphlet.author == self and pamphlet.embarrasses(standing.school))
  Doubt {
    facts: @rigor * (2 * standing.conflicts + standing.silences),
    patches: @taste * standing.patches,
    words: @pride * words,
  }
}

// Returns the theory that the scholar doubts least. They only move if it beats the one they hold.
pub fn Scholar.choose(self, held: Standing, rivals: [Standing], press: [Pamphlet]) -> Standing {
  claim result == held or rivals.has(result)
  claim every rival in rivals {
    @doubt(result, press).total() <= @doubt(rival, press).total()
  }

  claim result == held or @doubt(result, press).total() < @doubt(held, press).total()

  best = rivals.min_by(rival => @doubt(rival, press).total()) else return held
  if @doubt(best, press).total() < @doubt(held, press).total() { best } else { held }
}

// Nobody likes a theory better for having failed more often, or for having more patches.
pub proof fn trouble_never_attracts(
  scholar: Scholar,
  good: Standing,
  bad: Standing,
  press: [Pamphlet],
) {
  require good.school == bad.school and good != bad
  require good.conflicts <= bad.conflicts and good.silences <= bad.silences
  require good.patches <= bad.patches
  claim scholar.doubt(good, press).total() < scholar.doubt(bad, press).total()
}

// Scholars are bound by their own words, and by nobody else's. This adds two things to
// a_pamphlet_binds_its_author: that no scholar's words weigh nothing, and that it holds for any
// standing, such as the one that a scholar weighs for a patch that hasn't been made yet.
pub proof fn only_own_words_bind(scholar: Scholar, standing: Standing, press: [Pamphlet]) {
  require press.size > 0

  spec newest = press[press.size - 1]
  spec added = scholar.doubt(standing, press).total()
    - scholar.doubt(standing, press[..press.size - 1]).total()
  claim if newest.author == scholar and newest.embarrasses(standing.school) {
    added > 0
  } else {
    added == 0
  }
}
