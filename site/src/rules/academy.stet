// All that is known and believed beneath the ice. Nothing here can see the drill, only its facts.
import ./findings { Finding }
import ./forecast { Forecast }
import ./ideas { Excuse }
import ./scholars { Doubt, Genre, Pamphlet, Scholar, early_works }
import ./theory { School, Standing, Theory }

pub data Fact { finding: Finding, season: Int, is_from_test: Bool = false }

// A patch with no author is the player's.
pub data Patch { school: School, excuse: Excuse, season: Int, author: Scholar? = none }

pub data Defection {
  scholar: Scholar,
  from: School,
  to: School,
  old_doubt: Doubt,
  new_doubt: Doubt,
}

pub type Academy {
  pub readonly facts: List<Fact> = [],
  pub readonly patches: List<Patch> = [],
  pub readonly press: List<Pamphlet> = early_works,
  pub readonly endorsed: School = :roof,
  sides: [School; 7] = [School.roof; 7],
}
  claim every method { @remembers(old self) }
  claim every method except [reconsider] { @sides == old @sides }

pub fn Academy.new() -> Academy { Academy {} }

// No fact, patch or pamphlet is ever withdrawn or reworded.
pub spec fn Academy.remembers(self, past: Academy) -> Bool {
  begins_with(@facts, past.facts)
    and begins_with(@patches, past.patches)
    and begins_with(@press, past.press)
}

spec fn begins_with<T: Equal>(whole: [T], start: [T]) -> Bool {
  start.size <= whole.size and every at in 0..start.size { whole[at] == start[at] }
}

pub fn Academy.findings(self) -> List<Finding> { @facts.map(fact => fact.finding) }

pub fn Academy.theory(self, school: School) -> Theory {
  claim result.school == school
  claim every patch in @patches {
    if patch.school == school { result.patches.has(patch.excuse) }
  }

  claim every excuse in result.patches {
    any patch in @patches { patch.school == school and patch.excuse == excuse }
  }

  // They keep the order in which they were attached, and none is repeated.
  claim result.patches.size == @patches.count(patch => patch.school == school)
  claim every at, patch in @patches {
    if patch.school == school {
      result.patches.get(@patches[..at].count(earlier => earlier.school == school)) == patch.excuse
    }
  } by {
    prove @patches == @patches[..at] + [patch] + @patches[at + 1..]
    filter_join(@patches[..at] + [patch], @patches[at + 1..], other => other.school == school)
    filter_join(@patches[..at], [patch], other => other.school == school)
  }

  Theory {
    school,
    patches: @patches.filter(patch => patch.school == school).map(patch => patch.excuse),
  }
}

// Once a fact has conflicted with a theory, it's marked against that theory for the rest of the
// game.
pub proof fn conflicts_are_for_good(past: Academy, now: Academy, school: School, fact: Finding) {
  require now.remembers(past)
  claim if past.theory(school).verdict(fact) is :excused | :conflict {
    now.theory(school).verdict(fact) is :excused | :conflict
  }

  prove every patch in past.patches { now.patches.has(patch) }
  prove every excuse in past.theory(school).patches { now.theory(school).patches.has(excuse) }
  prove every idea in past.theory(school).ideas() { now.theory(school).ideas().has(idea) }
}

pub fn Academy.standing(self, school: School) -> Standing { @theory(school).standing(@findings()) }

pub fn Academy.forecast(self, school: School) -> Forecast { Forecast.of(@theory(school)) }

pub fn Academy.side(self, scholar: Scholar) -> School { @sides[Int(scholar)] }

// The proudest come first.
pub fn Academy.followers(self, school: School) -> List<Scholar> {
  Scholar.all.filter(scholar => @side(scholar) == school)
}

// A tie goes to the endorsed school, and then to the older one.
pub fn Academy.largest_school(self) -> School {
  var largest = @endorsed
  for school in School.all {
    if @followers(school).size > @followers(largest).size { largest = school }
  }

  largest
}

pub fn Academy.doubt(self, scholar: Scholar, school: School) -> Doubt {
  scholar.doubt(@standing(school), @press)
}

// The side that the scholar would take if the debate were held now.
pub fn Academy.leaning(self, scholar: Scholar) -> School {
  claim every school: School {
    @doubt(scholar, result).total() <= @doubt(scholar, school).total()
  }

  claim result == @side(scholar)
    or @doubt(scholar, result).total() < @doubt(scholar, @side(scholar)).total()

  rivals = School.all.map(school => @standing(school))
  scholar.choose(@standing(@side(scholar)), rivals, @press).school
}

pub fn Academy.record(edit self, fact: Fact) { @facts.push(fact) }

pub fn Academy.attach(edit self, patch: Patch) {
  // The newest patch has the last word on its own theory, and no say in any other.
  claim every finding in patch.excuse.implies { @theory(patch.school).predicts(finding) }
  claim every school: School {
    school == patch.school or @theory(school) == (old self).theory(school)
  }

  @patches.push(patch)
}

pub fn Academy.publish(edit self, author: Scholar, genre: Genre, school: School, season: Int) {
  @press.push(Pamphlet { author, genre, school, season })
}

// The school's followers all sign the endorsement, which makes it harder for them to leave.
pub fn Academy.endorse(edit self, school: School, season: Int) {
  @endorsed = school
  for scholar in @followers(school) { @publish(scholar, :signature, school, season) }
}

// This is the only way for a scholar to change sides. One who does has to say so in print.
pub fn Academy.reconsider(edit self, scholar: Scholar, season: Int) -> Defection? {
  claim @side(scholar) == (old self).leaning(scholar)
  claim every other: Scholar { other == scholar or @side(other) == (old self).side(other) }
  claim (result is none) == (@side(scholar) == (old self).side(scholar))

  (from, to) = (@side(scholar), @leaning(scholar))
  if from == to { return none }
  defection = Defection {
    scholar,
    from,
    to,
    old_doubt: @doubt(scholar, from),
    new_doubt: @doubt(scholar, to),
  }

  @sides[Int(scholar)] = to
  @publish(scholar, :conversion(from), to, season)
  defection
}
