// The ways out of a level: down the stairs by `next`, or away by `quit`.
part of session

import ../spelling

fn Session.way_onward(self) -> List<Text> {
  paragraph(
    if not @warren.is_won() {
      "The day is over. Type RETRY for a fresh form, HINT for a turn to go back to, or SOLUTION to peek."
    } else if @level.deeper() is none {
      "The day is yours. Type NEXT to hand in the census."
    } else {
      "The day is yours. Type NEXT to go deeper."
    }
  )
}

fn Session.descend(edit self) -> List<Text> {
  if not @warren.is_won() {
    return paragraph("The stairs are closed until this warren passes its audit.")
  }

  deeper = @level.deeper() else {
    @is_over = true
    return paragraph(manual.ending)
  }

  self = Session.new(@seed, deeper)
  @arrival()
}

fn Session.farewell(self) -> List<Text> {
  if @warren.is_won() and @level.deeper() is some(deeper) {
    @bookmark("To go on from here", deeper)
  } else {
    @bookmark("To come back here", @level) + @way_back()
  }
}

fn Session.bookmark(self, purpose: Str, level: Level) -> List<Text> {
  paragraph("You cap the pen. {purpose}: --seed {@seed} --level {level.number()}")
}

// The lines that bring back the turns on this form.
fn Session.way_back(self) -> List<Text> {
  if @entries.is_empty() { return [] }
  ["Then type:"] + spelling.lines(spelling.phrases(diary.moves(@entries)))
}
