// The count of what everyone expects, which is what decides the ending.
import ../rules/count { all_voices }
import ../rules/findings { Question }
import ../state
import ../words/shares { day_questions, ranked, shares_of }

live shares = shares_of(state.game)

pub view Expectations() {
  <div class="expectations">
    <h2>"What everyone expects" <small>"12 wards and 7 scholars. It takes 10 to agree."</small></h2>
    for question in day_questions { <Count question={question}/> }
  </div>
}

view Count(question: Question) {
  live answers = ranked(@shares, question)
  live undecided = all_voices - @answers.sum(share => share.count)

  <div class="count count-{question.name}">
    <h3>{question.text}</h3>
    <div class="pips" aria-hidden="true">
      for share in @answers {
        for pip in 0..share.count { <i class="for-{share.name}"></i> }
      }
      for pip in 0..@undecided { <i></i> }
    </div>
    <ul>
      for share in @answers {
        <li class="for-{share.name}" class.agreed={share.is_agreed}>
          "{share.label} {share.count}"
        </li>
      }
      if @undecided > 0 { <li>"no idea {@undecided}"</li> }
    </ul>
  </div>
}
