import ../rules/fixtures { played }
import ../rules/scholars { Doubt, Scholar }
import ../rules/theory { School }

fn move(scholar: Scholar, from: School, to: School) -> Defection {
  doubt = Doubt { facts: 0, patches: 0, words: 0 }
  Defection { scholar, from, to, old_doubt: doubt, new_doubt: doubt }
}

test "scholars share a sentence only if they left the same theory for the same one" {
  expect defections_text([]) == "Nobody changed sides."
  expect defections_text([
    move(:limpet, :roof, :worm),
    move(:urchin, :roof, :crack),
    move(:whelk, :roof, :worm),
    move(:krill, :singer, :worm),
    move(:elver, :roof, :worm),
  ])
    == "Dame Limpet, Brother Whelk and Miss Elver left the Solid Roof for the Worm. Colonel Urchin left the Solid Roof for the Great Crack. Professor Krill left the Singer for the Worm."
}

expect count_text(played([])) == "nothing 19; no place; no signal"
