// What the scholars do by themselves each season: they defend, defect and publish insults.
import ./academy { Academy, Defection, Patch, a_pamphlet_binds_its_author }
import ./ideas { Excuse }
import ./scholars { Scholar }
import ./theory { School }

pub fn hold(edit academy: Academy, season: Int) -> List<Defection> {
  claim academy.remembers(old academy) and academy.facts == old academy.facts
  claim academy.endorsed == old academy.endorsed

  // Every scholar reconsiders, after the season's last patch.
  claim every scholar: Scholar { academy.is_settled(scholar) }

  // The defections are just the scholars who moved, and each of them doubts less for it.
  claim every scholar: Scholar {
    result.count(defection => defection.scholar == scholar)
      == Int(academy.side(scholar) != (old academy).side(scholar))
  }

  claim every defection in result {
    defection.from == (old academy).side(defection.scholar)
      and defection.to == academy.side(defection.scholar)
      and defection.eases_doubt()
  }

  // There's at most one new patch. It's by one of the theory's followers, and never on the endorsed
  // one.
  claim academy.patches.size <= old academy.patches.size + 1
  claim every patch in academy.patches[old academy.patches.size..] {
    patch.school != academy.endorsed
      and patch.season == season
      and patch.author is some(author)
      and (old academy).side(author) == patch.school
  }

  defend(edit academy, season)
  spec defended = academy
  var defections = List<Defection>()
  for at, scholar in Scholar.all {
    invariant academy.patches == defended.patches
    invariant every other: Scholar {
      if Int(other) < at {
        academy.is_settled(other)
      } else {
        academy.side(other) == defended.side(other)
      }
    }

    invariant every other: Scholar {
      defections.count(defection => defection.scholar == other)
        == Int(academy.side(other) != defended.side(other))
    }

    invariant every defection in defections {
      Int(defection.scholar) < at
        and defection.from == defended.side(defection.scholar)
        and defection.to == academy.side(defection.scholar)
        and defection.eases_doubt()
    }

    if academy.reconsider(scholar, season) is some(defection) { defections.push(defection) }
  }

  insult(edit academy, season)
  defections
}

// The school with the most conflicts gets a patch from its proudest follower, if one would quiet
// their doubts. Only the player may patch the theory that has the Academy's seal.
fn defend(edit academy: Academy, season: Int) {
  claim academy.remembers(old academy) and academy.facts == old academy.facts
  claim academy.endorsed == old academy.endorsed
  claim every scholar: Scholar { academy.side(scholar) == (old academy).side(scholar) }
  claim academy.patches.size <= old academy.patches.size + 1
  claim every patch in academy.patches[old academy.patches.size..] {
    patch.school != academy.endorsed
      and patch.season == season
      and patch.author is some(author)
      and (old academy).side(author) == patch.school
  }

  var schools = School.all.filter(school => school != academy.endorsed)
  schools.sort_by(school => -academy.standing(school).conflicts)
  for school in schools {
    if has_just_patched(academy, school, season) { continue }
    author = academy.followers(school).first() else continue
    excuse = best_excuse(academy, author, school) else continue
    academy.attach(Patch { school, excuse, season, author })
    academy.publish(author, :defense, school, season)
    return
  }
}

// A school needs a season to recover, which gives the others a turn.
fn has_just_patched(academy: Academy, school: School, season: Int) -> Bool {
  academy.patches.any(
    patch => patch.school == school and patch.season + 1 == season and patch.author is not none
  )
}

fn best_excuse(academy: Academy, scholar: Scholar, school: School) -> Excuse? {
  (theory, facts) = (academy.theory(school), academy.findings())
  var best: Excuse? = none
  var least_doubt = academy.doubt(scholar, school).total()
  for excuse in theory.excuses(facts) {
    doubt = scholar.doubt(theory.with_patch(excuse).standing(facts), academy.press).total()
    if doubt < least_doubt { (best, least_doubt) = (excuse, doubt) }
  }

  best
}

// The scholars take turns to insult the rival school that has the most followers.
fn insult(edit academy: Academy, season: Int) {
  claim every scholar: Scholar {
    if (old academy).is_settled(scholar) { academy.is_settled(scholar) }
  }

  author = Scholar.all[(season * 3).floor_mod(Scholar.all.size)]
  rivals = School.all.filter(school => school != academy.side(author))
  target = rivals.max_by(school => academy.followers(school).size) else return
  academy.publish(author, :insult, target, season)
  proof a_pamphlet_binds_its_author(old academy, academy, academy.press[academy.press.size - 1])
}
