// Answers a line of moves, whether it's made or only thought about.
part of session

fn Session.play(edit self, typed: [Order]) -> List<Text> {
  if @warren.is_dusk() { return @way_onward() }

  played = day.play(@warren, @puzzle.sites, typed)
  @warren = played.warren
  @entries.extend(played.entries)
  if @warren.is_won() { @last_win = diary.moves(@entries) }

  events = played.events.flat_map(paragraph) + [""]
  if @warren.is_dusk() { return events + @audit() + [""] + @way_onward() }
  events + @map() + advice(@warren)
}

fn Session.think(self, typed: [Order]) -> List<Text> {
  if @warren.is_dusk() { return @way_onward() }

  imagined = day.play(@warren, @puzzle.sites, typed).warren
  prospect = if passes_untouched(imagined) {
    "That would pass the audit. "
  } else if imagined.lost_cause() is some(cause) {
    "{story.lost_cause(cause)} "
  } else {
    ""
  }

  ["You shut your eyes and picture it.", ""]
    + map.draw(@puzzle.sites, imagined)
    + [""]
    + paragraph("{prospect}You open your eyes. None of it has happened.")
}

fn advice(warren: Warren) -> List<Text> {
  if warren.lost_cause() is some(cause) {
    return paragraph("{story.lost_cause(cause)} You may RETRY, ask for a HINT, or face the AUDIT.")
  }

  if passes_untouched(warren) {
    paragraph("Touch nothing, and you'll pass. Type AUDIT.")
  } else {
    []
  }
}

fn Session.audit(self) -> List<Text> {
  paragraph("Dusk. The Auditor descends, wiping each foot twice.")
    + [""]
    + story.audit_table(@puzzle.sites, @warren)
    + [""]
    + paragraph(story.verdict(@warren))
}
