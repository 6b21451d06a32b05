import ../rules/scholars { Doubt }

fn reason(new_doubt: Doubt) -> Text {
  old_doubt = Doubt { facts: 6, patches: 6, words: 6 }
  reason_for(Defection { scholar: :krill, from: :roof, to: :worm, old_doubt, new_doubt })
}

test "a defection is put down to the weight that fell furthest" {
  expect reason(Doubt { facts: 0, patches: 3, words: 8 })
    == "Doubt falls from 18 to 11: fewer unexplained facts."
  expect reason(Doubt { facts: 9, patches: 1, words: 4 })
    == "Doubt falls from 18 to 14: fewer patches."
  expect reason(Doubt { facts: 3, patches: 6, words: 2 })
    == "Doubt falls from 18 to 11: fewer words to eat."
}
