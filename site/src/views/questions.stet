// The steps that throw something away, and the questions that come before them.
import widgets/dialog
import ../following
import ../rules/drill { Season }
import ../rules/telling { Telling }
import ../state
import ./papers { clear_desk }

fn loss_text(finished: Int) -> Text {
  if finished == 0 { return "" }
  ", and lose {finished.with_noun("finished telling")} of this one"
}

// Asks before another drill replaces this one. `plan` says which, and has no full stop.
fn confirm_leaving(plan: Str, accept: Str) -> Bool {
  await dialog.confirm(
    if state.present.stage is :over { "Leave this drill?" } else { "Abandon this game?" },
    detail: "{plan}{loss_text(state.save.finished_count())}. The endings that you have found are kept.",
    accept: accept,
    decline: "Keep playing",
    is_destructive: true,
  )
}

pub action ask_to_start_over() {
  skip if running

  is_sure = await confirm_leaving("You will begin again with a different drill", "Start again")
  if is_sure { state.start_over() }
}

// A telling whose ending is on the screen goes unasked, if it's the only one.
pub fn play_again() {
  if state.save.is_on_only_day() { state.start_over() } else { ask_to_start_over() }
}

// After a step in another tab, the question is put afresh about the game as it then stands.
task ask_to_follow_link {
  run while following.link is :waiting(_)
  restart on state.save

  :waiting(seed) = following.link else return
  is_sure = await confirm_leaving(
    "You are playing drill {state.seed}, and the link is to another. You will begin again with drill {seed}",
    "Follow the link",
  )

  if is_sure { state.accept_link() } else { following.decline() }
}

pub action ask_to_decide_again(telling: Telling, season: Season) {
  skip if running

  is_sure = state.present.stage is :over
    or await dialog.confirm(
      "Discard the unfinished telling?",
      detail: "A new telling will begin at season {season}, in its place. Your finished tellings and the endings that you have found are kept.",
      accept: "Discard it",
      decline: "Keep playing",
      is_destructive: true,
    )

  if not is_sure { return }
  state.decide_again(telling, season)
  clear_desk()
}

// After a step in another tab, a yes would throw away something that wasn't asked about.
task withdraw_questions {
  restart on state.save

  ask_to_start_over.stop()
  ask_to_decide_again.stop()
}
