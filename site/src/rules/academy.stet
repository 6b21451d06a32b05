// All that is known and believed beneath the ice. Nothing here can see the drill, only its facts.
import ./findings { Finding }
import ./forecast { Forecast }
import ./ideas { Excuse }
import ./scholars { Doubt, Genre, Pamphlet, Scholar, early_works }
import ./theory { School, Standing, Theory }

pub data Fact { finding: Finding, season: Int, is_from_test: Bool = false }

// A patch with no author is the player's.
pub data Patch { school: School, excuse: Excuse, season: Int, author: Scholar? = none }

pub data Defection {
  scholar: Scholar,
  from: School,
  to: School,
  old_doubt: Doubt,
  new_doubt: Doubt,
}

pub spec fn Defection.eases_doubt(self) -> Bool {
  (before, after) = (@old_doubt, @new_doubt)
  after.facts + after.patches + after.words < before.facts + before.patches + before.words
}

pub type Academy {
  pub readonly facts: List<Fact> = [],
  pub readonly patches: List<Patch> = [],
  pub readonly press: List<Pamphlet> = early_works,
  pub readonly endorsed: School = :roof,
  sides: [School; 7] = [School.roof; 7],
}
  claim every method { @remembers(old self) }
  claim every method except [reconsider] { @sides == old @sides }

pub fn Academy.new() -> Academy { Academy {} }

// No fact, patch or pamphlet is ever withdrawn or reworded.
pub spec fn Academy.remembers(self, past: Academy) -> Bool {
  begins_with(@facts, past.facts)
    and begins_with(@patches, past.patches)
    and begins_with(@press, past.press)
}

spec fn begins_with<T: Equal>(whole: [T], start: [T]) -> Bool {
  start.size <= whole.size and every at in 0..start.size { whole[at] == start[at] }
}

pub fn Academy.findings(self) -> List<Finding> {
  claim result.size == @facts.size and every at, fact in @facts { result[at] == fact.finding }

  @facts.map(fact => fact.finding)
}

pub fn Academy.theory(self, school: School) -> Theory {
  claim result.school == school
  claim every patch in @patches {
    if patch.school == school { result.patches.has(patch.excuse) }
  }

  claim every excuse in result.patches {
    any patch in @patches { patch.school == school and patch.excuse == excuse }
  }

  // They keep the order in which they were attached, and none is repeated.
  claim result.patches.size == @patches.count(patch => patch.school == school)
  claim every at, patch in @patches {
    if patch.school == school {
      result.patches.get(@patches[..at].count(earlier => earlier.school == school)) == patch.excuse
    }
  } by {
    prove @patches == @patches[..at] + [patch] + @patches[at + 1..]
  }

  Theory {
    school,
    patches: @patches.filter(patch => patch.school == school).map(patch => patch.excuse),
  }
}

// Once a fact has conflicted with a theory, it's marked against that theory for the rest of the
// game.
pub proof fn conflicts_are_for_good(past: Academy, now: Academy, school: School, fact: Finding) {
  require now.remembers(past)
  claim if past.theory(school).verdict(fact) is :excused | :conflict {
    now.theory(school).verdict(fact) is :excused | :conflict
  }

  // The patches are all still there, so the idea that the fact contradicted is too.
  prove every patch in past.patches { now.patches.has(patch) }
  prove every excuse in past.theory(school).patches { now.theory(school).patches.has(excuse) }
  prove every idea in past.theory(school).ideas() { now.theory(school).ideas().has(idea) }
}

pub fn Academy.standing(self, school: School) -> Standing {
  // Every recorded fact is weighed, whether it was seen or paid for, and so is every patch.
  claim result.school == school
  claim result.conflicts == @facts.count(fact => @is_wrong_about(school, fact))
  claim result.silences == @facts.count(fact => @is_silent_on(school, fact))
  claim result.patches == @patches.count(patch => patch.school == school)

  @theory(school).standing(@findings())
}

spec fn Academy.is_wrong_about(self, school: School, fact: Fact) -> Bool {
  @theory(school).predict(fact.finding.question) is some(prediction)
    and prediction.finding != fact.finding
}

spec fn Academy.is_silent_on(self, school: School, fact: Fact) -> Bool {
  @theory(school).predict(fact.finding.question) is none
}

pub fn Academy.forecast(self, school: School) -> Forecast {
  claim @theory(school).predict(:arrival)?.finding == result.arrival.finding
  claim @theory(school).predict(:place)?.finding == result.place?.finding
  claim @theory(school).predict(:greeting)?.finding == result.greeting?.finding

  Forecast.of(@theory(school))
}

pub fn Academy.side(self, scholar: Scholar) -> School { @sides[Int(scholar)] }

// The proudest come first.
pub fn Academy.followers(self, school: School) -> List<Scholar> {
  claim every scholar: Scholar { result.has(scholar) == (@side(scholar) == school) }

  Scholar.all.filter(scholar => @side(scholar) == school)
}

spec fn Academy.headcount(self, school: School) -> Int {
  Scholar.all.count(scholar => @side(scholar) == school)
}

// A tie goes to the endorsed school, and then to the older one.
pub fn Academy.largest_school(self) -> School {
  claim every school: School { @headcount(school) <= @headcount(result) }
  claim result == @endorsed or @headcount(@endorsed) < @headcount(result)
  claim every school: School {
    if result != @endorsed and Int(school) < Int(result) { @headcount(school) < @headcount(result) }
  }

  var largest = @endorsed
  for at, school in School.all {
    invariant largest == @endorsed
      or (Int(largest) < at and @headcount(@endorsed) < @headcount(largest))
    invariant every other: School {
      if Int(other) < at { @headcount(other) <= @headcount(largest) }
    }

    invariant every other: School {
      if largest != @endorsed and Int(other) < Int(largest) {
        @headcount(other) < @headcount(largest)
      }
    }

    if @followers(school).size > @followers(largest).size { largest = school }
  }

  largest
}

pub fn Academy.doubt(self, scholar: Scholar, school: School) -> Doubt {
  claim result.facts == scholar.rigor * @unexplained(school)
  claim result.patches == scholar.taste * @patch_count(school)
  claim result.words == scholar.pride * @words_to_eat(scholar, school)
  claim result.total() == @points(scholar, school)

  scholar.doubt(@standing(school), @press)
}

pub spec fn Academy.points(self, scholar: Scholar, school: School) -> Int {
  scholar.rigor * @unexplained(school)
    + scholar.taste * @patch_count(school)
    + scholar.pride * @words_to_eat(scholar, school)
}

spec fn Academy.unexplained(self, school: School) -> Int {
  2 * @facts.count(fact => @is_wrong_about(school, fact))
    + @facts.count(fact => @is_silent_on(school, fact))
}

spec fn Academy.patch_count(self, school: School) -> Int {
  @patches.count(patch => patch.school == school)
}

spec fn Academy.words_to_eat(self, scholar: Scholar, school: School) -> Int {
  @press.count(pamphlet => must_take_back(scholar, pamphlet, school))
}

// To belong to a school, a scholar takes back their insults to it and their praise of its rivals.
spec fn must_take_back(scholar: Scholar, pamphlet: Pamphlet, school: School) -> Bool {
  pamphlet.author == scholar and match pamphlet.genre {
    :insult => pamphlet.school == school
    :defense | :signature | :conversion(_) => pamphlet.school != school
  }
}

// There's no theory that the scholar doubts less than the one that they hold.
pub spec fn Academy.is_settled(self, scholar: Scholar) -> Bool {
  every school: School { @points(scholar, @side(scholar)) <= @points(scholar, school) }
}

// A pamphlet adds only to its author's doubt, and only about the theories that it's at odds with.
pub proof fn a_pamphlet_binds_its_author(past: Academy, now: Academy, pamphlet: Pamphlet) {
  require now.facts == past.facts and now.patches == past.patches
  require now.press == past.press + [pamphlet]
  claim every scholar: Scholar {
    every school: School {
      now.points(scholar, school)
        == past.points(scholar, school)
          + if must_take_back(scholar, pamphlet, school) { scholar.pride } else { 0 }
    }
  }

  prove every school: School { now.unexplained(school) == past.unexplained(school) }
}

// The side that the scholar would take if the debate were held now.
pub fn Academy.leaning(self, scholar: Scholar) -> School {
  claim every school: School {
    @doubt(scholar, result).total() <= @doubt(scholar, school).total()
  }

  claim result == @side(scholar)
    or @doubt(scholar, result).total() < @doubt(scholar, @side(scholar)).total()

  rivals = School.all.map(school => @standing(school))
  scholar.choose(@standing(@side(scholar)), rivals, @press).school
}

pub fn Academy.record(edit self, fact: Fact) { @facts.push(fact) }

pub fn Academy.attach(edit self, patch: Patch) {
  // The newest patch has the last word on its own theory, and no say in any other.
  claim every finding in patch.excuse.implies { @theory(patch.school).predicts(finding) }
  claim every school: School {
    school == patch.school or @theory(school) == (old self).theory(school)
  }

  @patches.push(patch)
}

pub fn Academy.publish(edit self, author: Scholar, genre: Genre, school: School, season: Int) {
  @press.push(Pamphlet { author, genre, school, season })
}

// The school's followers all sign the endorsement, which makes it harder for them to leave.
pub fn Academy.endorse(edit self, school: School, season: Int) {
  claim @endorsed == school and @facts == old @facts and @patches == old @patches
  claim @press
    == old @press + (old self).followers(school)
      .map(author => Pamphlet { author, genre: :signature, school, season })
  claim every author: Scholar {
    if @side(author) == school {
      @press.has(Pamphlet { author, genre: :signature, school, season })
    }
  }

  @endorsed = school
  for scholar in @followers(school) { @publish(scholar, :signature, school, season) }
}

// This is the only way for a scholar to change sides. One who does has to say so in print.
pub fn Academy.reconsider(edit self, scholar: Scholar, season: Int) -> Defection? {
  claim @side(scholar) == (old self).leaning(scholar)
  claim every other: Scholar { other == scholar or @side(other) == (old self).side(other) }
  claim (result is none) == (@side(scholar) == (old self).side(scholar))
  claim @facts == old @facts and @patches == old @patches and @endorsed == old @endorsed
  claim if result is some(defection) {
    defection.scholar == scholar
      and defection.from == (old self).side(scholar)
      and defection.to == @side(scholar)
      and defection.old_doubt == (old self).doubt(scholar, defection.from)
      and defection.new_doubt == (old self).doubt(scholar, defection.to)
      and defection.eases_doubt()
      and @press
        == old @press + [
          Pamphlet {
            author: scholar,
            genre: :conversion(defection.from),
            school: defection.to,
            season,
          },
        ]
  } else {
    identical(self, old self)
  }

  claim @is_settled(scholar)
  claim every other: Scholar {
    if (old self).is_settled(other) { @is_settled(other) }
  }

  (from, to) = (@side(scholar), @leaning(scholar))
  if from == to { return none }
  defection = Defection {
    scholar,
    from,
    to,
    old_doubt: @doubt(scholar, from),
    new_doubt: @doubt(scholar, to),
  }

  @sides[Int(scholar)] = to
  @publish(scholar, :conversion(from), to, season)
  proof a_pamphlet_binds_its_author(old self, self, @press[@press.size - 1])
  defection
}
