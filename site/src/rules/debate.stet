// What the scholars do by themselves each season: they defend, defect and publish insults.
import ./academy { Academy, Defection, Patch }
import ./ideas { Excuse }
import ./scholars { Scholar }
import ./theory { School }

pub fn hold(edit academy: Academy, season: Int) -> List<Defection> {
  claim academy.remembers(old academy) and academy.facts == old academy.facts

  for school in School.all {
    // Only the player may patch the theory that has the Academy's seal.
    if school != academy.endorsed { defend(edit academy, school, season) }
  }

  var defections = List<Defection>()
  for scholar in Scholar.all {
    if academy.reconsider(scholar, season) is some(defection) { defections.push(defection) }
  }

  insult(edit academy, season)
  defections
}

// A school's proudest follower patches it, if some excuse would quiet their own doubts.
fn defend(edit academy: Academy, school: School, season: Int) {
  champion = academy.followers(school).first() else return
  excuse = best_excuse(academy, champion, school) else return
  academy.attach(Patch { school, excuse, season, author: champion })
  academy.publish(champion, :defense, school, season)
}

fn best_excuse(academy: Academy, scholar: Scholar, school: School) -> Excuse? {
  (theory, facts) = (academy.theory(school), academy.findings())
  var best: Excuse? = none
  var least_doubt = academy.doubt(scholar, school).total()
  for excuse in theory.excuses(facts) {
    doubt = scholar.doubt(theory.with_patch(excuse).standing(facts), academy.press).total()
    if doubt < least_doubt { (best, least_doubt) = (excuse, doubt) }
  }

  best
}

// The scholars take turns to insult the rival school that has the most followers.
fn insult(edit academy: Academy, season: Int) {
  author = Scholar.all[(season * 3).floor_mod(Scholar.all.size)]
  rivals = School.all.filter(school => school != academy.side(author))
  target = rivals.max_by(school => academy.followers(school).size) else return
  academy.publish(author, :insult, target, season)
}
