// Answers a line of moves, whether it's made or only thought about.
part of session

fn Session.play(edit self, typed: [Order]) -> List<Text> {
  if @warren.is_dusk() { return @way_onward() }

  played = day.play(@warren, @puzzle.sites, typed)
  @warren = played.warren
  @entries.extend(played.entries)
  if @warren.is_won() { @last_win = diary.moves(@entries) }

  events = played.events.flat_map(paragraph) + [""]
  if @warren.is_dusk() { return events + @audit() + [""] + @way_onward() }
  events + @map() + advice(@warren)
}

fn Session.think(self, typed: [Order]) -> List<Text> {
  if @warren.is_dusk() { return @way_onward() }

  imagined = day.play(@warren, @puzzle.sites, typed).warren
  prospect: Text? = if passes_untouched(imagined) {
    story.would_pass
  } else {
    imagined.lost_cause().map(story.lost_cause)
  }

  [story.eyes_shut, ""]
    + map.draw(@puzzle.sites, imagined)
    + [""]
    + paragraph(story.eyes_open(prospect))
}

fn advice(warren: Warren) -> List<Text> {
  if warren.lost_cause() is some(cause) { return paragraph(story.warning(cause)) }

  if passes_untouched(warren) { paragraph(story.touch_nothing) } else { [] }
}

fn Session.audit(self) -> List<Text> {
  paragraph(story.auditor_arrives)
    + [""]
    + story.audit_table(@puzzle.sites, @warren)
    + [""]
    + paragraph(story.verdict(@warren))
}
