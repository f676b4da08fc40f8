// Answers `retry`, from the turns that the diary has kept.
part of session

fn Session.go_back(edit self, turn: Size) -> List<Text> {
  if turn >= @entries.size { fail Mistake.turn_not_passed }
  @warren = @entries[turn].before
  @entries.truncate(turn)
  paragraph("You come back on a day exactly like this one, and repeat it as far as turn {turn}.")
    + [""]
    + @map()
    + advice(@warren)
}
