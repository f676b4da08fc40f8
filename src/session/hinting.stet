// Answers `hint` with a move, or else with a turn to go back to.
part of session

fn Session.hint(edit self) -> List<Text> {
  if @warren.is_won() { return @way_onward() }
  if @warren.is_dusk() { return @send_back(story.day_is_over) }
  if @warren.lost_cause() is some(cause) { return @send_back(story.lost_cause(cause)) }
  if passes_untouched(@warren) { return advice(@warren) }

  moves = hints.winning_moves(@warren, @puzzle.sites, @known_wins())
    else return @send_back(story.no_way_seen)

  @plan = diary.moves(@entries) + moves
  paragraph(story.hinted_move(spelling.phrases_to_audit(moves)[0]))
}

// The kept plan comes first, so that hints don't change course while they're being obeyed.
fn Session.known_wins(self) -> List<List<Action>> { [@plan, @puzzle.solution, @last_win] }

fn Session.send_back(self, reason: Str) -> List<Text> {
  turn = hints.turn_to_go_back_to(@entries, @puzzle.sites, @known_wins())
  paragraph(story.hinted_turn(reason, turn))
}
