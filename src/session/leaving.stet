// The ways out of a level: down the stairs by `next`, or away by `quit`.
part of session

fn Session.way_onward(self) -> List<Text> {
  paragraph(if @warren.is_won() { story.day_won(@level) } else { story.day_lost })
}

fn Session.descend(edit self) -> List<Text> {
  if not @warren.is_won() { return paragraph(story.stairs_closed) }

  deeper = @level.deeper() else {
    @is_over = true
    return paragraph(manual.ending)
  }

  self = Session.new(@seed, deeper)
  @arrival()
}

fn Session.farewell(self) -> List<Text> {
  if @warren.is_won() and @level.deeper() is some(deeper) {
    paragraph(story.how_to_go_on(@seed, deeper))
  } else {
    paragraph(story.how_to_come_back(@seed, @level)) + @way_back()
  }
}

// The lines that bring back the turns on this form.
fn Session.way_back(self) -> List<Text> {
  if @entries.is_empty() { return [] }
  [story.then_type] + spelling.lines(spelling.phrases(diary.moves(@entries)))
}
