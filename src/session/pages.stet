// What the session shows without changing the warren, and how text is broken into lines.
part of session

const page_width = 79.0

pub fn Session.opening(self) -> List<Text> { page(manual.opening) + [""] + @arrival() }

fn Session.map(self) -> List<Text> { map.draw(@puzzle.sites, @warren) }

fn Session.rules(self) -> List<Text> {
  page(manual.rules(@warren.checks_hat)) + [""] + page(map.legend).map(line => "  {line}")
}

fn Session.arrival(self) -> List<Text> {
  [manual.level_heading(@seed, @level), ""]
    + paragraph(manual.briefing(@level))
    + [""]
    + paragraph(story.first_visit(@puzzle.sites, @warren, @warren.here))
    + [""]
    + @map()
}

fn paragraph(text: Str) -> List<Text> {
  wrapping.at_spaces(text, page_width, word => F64(word.char_count()))
}

fn page(text: Str) -> List<Text> { text.lines().map(line => Text(line)) }
