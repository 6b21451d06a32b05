// A theory is a school's claims and the patches that have been put on them. This file works out
// what one predicts, and how it stands against the facts.
import ./findings { Finding, Question }
import ./ideas { Excuse, Idea, Tenet }

pub table School | title: Str        | subject: Str   | tenets: List<Tenet> {
  roof           | "The Solid Roof"  | "The Roof"     | [:solid, :inert, :eternal]
  crack          | "The Great Crack" | "The Crack"    | [:tired, :tidal, :mindless]
  worm           | "The Worm"        | "The Worm"     | [:alive, :burrowing, :hungry]
  singer         | "The Singer"      | "The Singer"   | [:singing, :perfect, :loving]
  upstairs       | "The Upstairs"    | "The Neighbor" | [:floor, :digging, :sociable]
}

pub data Theory { school: School, patches: List<Excuse> = [] }
pub data Prediction { finding: Finding, source: Idea }

// A fact is excused if the theory now predicts it, though one of its ideas says otherwise.
pub type Verdict = fits | excused | silent | conflict

// The claims come first, and then the patches from oldest to newest.
pub fn Theory.ideas(self) -> List<Idea> {
  spec first_patch = @school.tenets.size
  claim result.size == first_patch + @patches.size
  claim every at, tenet in @school.tenets { result[at] == :tenet(tenet) }
  claim every at, excuse in @patches { result[first_patch + at] == :patch(excuse) }

  @school.tenets.map(tenet => Idea.tenet(tenet)) + @patches.map(excuse => Idea.patch(excuse))
}

pub fn Theory.with_patch(self, excuse: Excuse) -> Theory {
  Theory { school: @school, patches: @patches + [excuse] }
}

// The last idea that speaks on a question decides it, which is how a patch overrules a claim.
pub fn Theory.predict(self, question: Question) -> Prediction? {
  claim (result is none) == every idea in @ideas() { idea.answer(question) is none }
  claim if result is some(prediction) {
    prediction.finding.question == question
      and prediction.source.implies().has(prediction.finding)
      and any at, idea in @ideas() {
        idea == prediction.source
          and every later in at + 1..@ideas().size { @ideas()[later].answer(question) is none }
      }
  }

  ideas = @ideas()
  at = try ideas.find_last_where(idea => idea.answer(question) is not none)
  Prediction { finding: try ideas[at].answer(question), source: ideas[at] }
}

pub fn Theory.predicts(self, finding: Finding) -> Bool {
  claim result == any at, idea in @ideas() {
    idea.implies().has(finding)
      and every later in at + 1..@ideas().size { not @ideas()[later].contradicts(finding) }
  }

  @predict(finding.question)?.finding == finding
}

// Every idea that the fact contradicts, whether or not a patch has overruled it.
pub fn Theory.clashes(self, fact: Finding) -> List<Idea> {
  claim every idea in @ideas() {
    if idea.contradicts(fact) { result.has(idea) }
  }

  claim every idea in result { @ideas().has(idea) and idea.contradicts(fact) }

  @ideas().filter(idea => idea.contradicts(fact))
}

// Each answer that the theory has given and the fact contradicts, oldest first.
pub fn Theory.errors(self, fact: Finding) -> List<Finding> {
  claim every finding: Finding {
    result.has(finding)
      == (finding.contradicts(fact) and any idea in @ideas() { idea.implies().has(finding) })
  }

  answers = @clashes(fact).filter_map(idea => idea.answer(fact.question))
  prove every finding in answers {
    finding.contradicts(fact) and any idea in @ideas() { idea.implies().has(finding) }
  }

  prove every idea in @ideas() {
    every finding in idea.implies() {
      if finding.contradicts(fact) { answers.has(finding) }
    }
  }

  Set.of(answers).keys()
}

pub fn Theory.verdict(self, fact: Finding) -> Verdict {
  claim (result is :fits | :excused) == @predicts(fact)
  claim (result == :silent) == (@predict(fact.question) is none)

  // A fact that contradicts any part of a theory is always marked, and no other fact is.
  claim (result is :excused | :conflict) == any idea in @ideas() { idea.contradicts(fact) }

  prediction = @predict(fact.question) else return :silent
  if prediction.finding != fact { return :conflict }
  if @clashes(fact).is_empty() { :fits } else { :excused }
}

// conflicts_are_for_good says that a fact stays marked as a game goes on. This adds that each idea
// that it clashed with stays listed, and covers with_patch, by which a scholar tries out an excuse.
pub proof fn no_patch_hides_a_conflict(theory: Theory, excuse: Excuse, fact: Finding) {
  claim every idea in theory.clashes(fact) { theory.with_patch(excuse).clashes(fact).has(idea) }
  claim if theory.verdict(fact) is :excused | :conflict {
    theory.with_patch(excuse).verdict(fact) is :excused | :conflict
  }
}

// An excuse can be attached once, and only if it explains a fact that the theory doesn't.
pub fn Theory.can_attach(self, excuse: Excuse, facts: [Finding]) -> Bool {
  not @patches.has(excuse) and facts.any(fact => excuse.implies.has(fact) and not @predicts(fact))
}

pub fn Theory.excuses(self, facts: [Finding]) -> List<Excuse> {
  claim every excuse: Excuse { result.has(excuse) == @can_attach(excuse, facts) }

  Excuse.all.filter(excuse => @can_attach(excuse, facts))
}

// A theory's excuses are spent if it has had every one that would explain what it can't.
pub type Recourse = needless | on_offer | spent

pub fn Theory.recourse(self, facts: [Finding]) -> Recourse {
  claim (result == :needless) == every fact in facts { @predicts(fact) }
  claim (result == :on_offer) == any excuse: Excuse { @can_attach(excuse, facts) }

  if facts.all(fact => @predicts(fact)) { return :needless }
  if @excuses(facts).is_empty() { :spent } else { :on_offer }
}

// All that a scholar needs to know about a theory in order to weigh it.
pub data Standing { school: School, conflicts: Size, silences: Size, patches: Size }

pub fn Theory.standing(self, facts: [Finding]) -> Standing {
  Standing {
    school: @school,
    conflicts: facts.count(fact => @verdict(fact) == :conflict),
    silences: facts.count(fact => @verdict(fact) == :silent),
    patches: @patches.size,
  }
}
