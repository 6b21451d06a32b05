// What has become of each consequence that is listed under a theory's claims and patches.
import ./findings { Finding }
import ./theory { Theory }

pub type Fate = untested | confirmed | refuted | excused | overruled

pub fn Fate.of(consequence: Finding, theory: Theory, facts: [Finding]) -> Fate {
  // Whatever else has happened to it, a consequence that a fact contradicts is marked as one.
  claim (result is :refuted | :excused) == any fact in facts { fact.contradicts(consequence) }

  // Any other is struck out just if the theory no longer predicts it, and else ticked just if it
  // has been observed.
  claim if result is :untested | :confirmed | :overruled {
    (result == :overruled) == not theory.predicts(consequence)
      and (result == :confirmed) == (facts.has(consequence) and theory.predicts(consequence))
  }

  // It's called excused only if the theory has come to predict such a fact, and refuted only if
  // not.
  claim if result == :excused {
    any fact in facts { fact.contradicts(consequence) and theory.predicts(fact) }
  }

  claim if result == :refuted {
    any fact in facts { fact.contradicts(consequence) and not theory.predicts(fact) }
  }

  if facts.first_where(fact => fact.contradicts(consequence)) is some(fact) {
    return if theory.predicts(fact) { :excused } else { :refuted }
  }

  if not theory.predicts(consequence) { return :overruled }
  if facts.has(consequence) { :confirmed } else { :untested }
}
