// The three questions that the page asks before it throws away something that a child has done.
import widgets/dialog
import ./play

// Trying again and undoing both go back to a tide's start, so what they ask about mustn't change
// before the answer comes: with Keep going on, a new tide could begin. Start over lets time run,
// since a yes gives the same new shore whatever has happened meanwhile.
pub fn is_holding_time() -> Bool { ask_to_try_again.running or ask_to_undo_changes.running }

pub action ask_to_try_again() {
  skip if running

  if play.visit.has_used_bucket {
    is_sure = await dialog.confirm(
      "Try that tide again?",
      detail: "The crabs that you've let out or scooped up will go back too. What you've built stays.",
      accept: "Go back to high water",
      decline: "Keep my changes",
      is_destructive: true,
    )

    if is_sure { play.try_again(may_undo: true) }
  } else {
    play.try_again()
  }

  play.renew_signs()
}

pub action ask_to_undo_changes() {
  skip if running

  is_sure = await dialog.confirm(
    "Undo your changes?",
    detail: "The shore will be just as it was when you last let the tide go.",
    accept: "Undo them",
    decline: "Keep my changes",
    is_destructive: true,
  )

  if is_sure { play.undo_changes() }
  play.renew_signs()
}

pub action ask_to_start_over() {
  skip if running

  is_sure = await dialog.confirm(
    "Start over?",
    detail: "The pools that you've made will be gone.",
    accept: "Get a new shore",
    decline: "Keep this one",
    is_destructive: true,
  )

  if is_sure { play.start_over() }
}
