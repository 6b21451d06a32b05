// The count of what everyone expects, which is what decides the ending.
import ../rules/city { ward_count }
import ../rules/count { all_voices, scholar_count, voices_to_agree }
import ../rules/findings { Question }
import ../state
import ../words/shares { day_questions, ranked, shares_of }

live shares = shares_of(state.game)

pub view Expectations() {
  <div class="expectations">
    <h2>
      "What everyone expects"
      <small>
        "{ward_count} wards and {scholar_count} scholars. It takes {voices_to_agree} to agree."
      </small>
    </h2>
    for question in day_questions { <Bar question={question}/> }
  </div>
}

view Bar(question: Question) {
  live answers = ranked(@shares, question)
  live given = @answers.flat_map(share => List.filled(share.count, share.name))
  live undecided = all_voices - @given.size

  <div class="count count-{question.name}">
    <h3>{question.text}</h3>
    <div class="pips" aria-hidden="true">
      for at in 0..all_voices {
        makes_majority = at + 1 == voices_to_agree
        if @given.get(at) is some(name) {
          <i class="for-{name}" data-makes-majority={makes_majority}></i>
        } else {
          <i data-makes-majority={makes_majority}></i>
        }
      }
    </div>
    <ul>
      for share in @answers {
        <li class="for-{share.name}" class.agreed={share.is_agreed}>
          "{share.label} {share.count}"
        </li>
      }
      if @undecided > 0 { <li>"no idea {@undecided}"</li> }
    </ul>
  </div>
}
