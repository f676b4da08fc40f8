// Answers `retry`, from the turns that the diary has kept.
part of session

type TurnNotPassed {}

// Turn 0 is dawn, which can be gone back to even if no turn has been taken.
fn Session.go_back(edit self, turn: Size) -> List<Text> {
  if turn < @entries.size {
    @warren = @entries[turn].before
    @entries.truncate(turn)
  } else if turn > 0 {
    fail TurnNotPassed {}
  }

  if turn == 0 { @plan = @puzzle.solution }
  view = if turn == 0 { @arrival() } else { @map() + advice(@warren) }
  paragraph(story.going_back(turn)) + [""] + view
}
