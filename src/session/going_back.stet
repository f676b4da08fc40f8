// Answers `retry`, from the turns that the diary has kept.
part of session

type TurnNotPassed {}

fn Session.go_back(edit self, turn: Size) -> List<Text> {
  if turn >= @entries.size { fail TurnNotPassed {} }
  @warren = @entries[turn].before
  @entries.truncate(turn)
  paragraph("You come back on a day exactly like this one, and repeat it as far as turn {turn}.")
    + [""]
    + @map()
    + advice(@warren)
}
