const worm = Theory { school: :worm }

test "a prediction names the claim that it follows from" {
  expect worm.predict(:path) == Prediction { finding: :wandering, source: :tenet(:burrowing) }
  expect worm.predict(:pitch) is none
}

test "a patch overrules a claim, and the claim's conflict is still listed" {
  expect worm.verdict(:straight) == :conflict
  patched = worm.with_patch(:rails)
  expect patched.predict(:path) == Prediction { finding: :straight, source: :patch(:rails) }
  expect patched.verdict(:straight) == :excused
  expect patched.clashes(:straight) == [:tenet(:burrowing)]
}

test "a patch can break what used to fit" {
  expect worm.verdict(:narrow) == :fits
  expect worm.with_patch(:rails).verdict(:narrow) == :conflict
}

test "a later patch overrules an earlier one" {
  patched = worm.with_patch(:rails).with_patch(:hat)
  expect patched.verdict(:straight) == :conflict
  expect patched.clashes(:straight) == [:tenet(:burrowing), :patch(:hat)]
}

test "only excuses for unexplained facts are offered, and each only once" {
  expect worm.excuses([:hum, :closer]) == []
  expect worm.excuses([:hum, :one_note]) == [:flute, :wheels, :kettle]
  expect worm.with_patch(:rails).with_patch(:hat).excuses([:straight]) == [:dead, :bent]
}

test "a standing counts conflicts, silences and patches apart" {
  facts: List<Finding> = [:hum, :one_note, :by_clock, :by_tide, :cold, :straight, :narrow]
  expect worm.with_patch(:rails).standing(facts)
    == Standing { school: :worm, conflicts: 2, silences: 3, patches: 1 }
}

test "no school's claims contradict each other" {
  for school in School.all {
    theory = Theory { school }
    for tenet in school.tenets {
      expect tenet.implies.all(finding => theory.verdict(finding) == :fits)
    }
  }
}

test "a theory predicts all that its newest patch implies" (theory: Theory, excuse: Excuse) {
  expect excuse.implies.all(finding => theory.with_patch(excuse).predicts(finding))
}
