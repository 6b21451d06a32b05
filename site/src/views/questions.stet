// The steps that throw something away, and the questions that come before them.
import widgets/dialog
import ../rules/drill { Season }
import ../rules/telling { Telling }
import ../state
import ./papers { clear_desk }

pub action ask_to_decide_again(telling: Telling, season: Season) {
  skip if running

  is_sure = state.present.stage is :over
    or await dialog.confirm(
      "Discard the unfinished telling?",
      detail: "A new telling will begin at season {season}, in its place. Your finished tellings and the endings that you have found are kept.",
      accept: "Discard it",
      decline: "Keep playing",
      is_destructive: true,
    )

  if not is_sure { return }
  state.decide_again(telling, season)
  clear_desk()
}

// After a step in another tab, a yes would throw away something that wasn't asked about.
task withdraw_questions {
  restart on state.save

  ask_to_decide_again.stop()
}
