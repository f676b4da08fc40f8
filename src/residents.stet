// What the rabbits say when they're questioned. They never quite answer.
import ./warren { Warren }

const from_nobody: List<Text> = [
  "Nobody is here. It's the straightest answer you've had all day.",
  "You put the question to a turnip. It declines to be a rabbit.",
]

const from_waking_aunt: List<Text> = [
  "\"Nothing is going on,\" says the aunt, \"and it will continue not to.\"",
  "\"In my day,\" says the aunt, \"there were four of us, and we were ashamed.\"",
]

const when_over: List<Text> = [
  "\"Extra? Us? Some of these are coats.\"",
  "\"That one's just visiting. Yes, since birth.\"",
  "\"Have you tried counting more gently?\"",
]

const when_short: List<Text> = [
  "\"They've stepped out. You of all people should know where.\"",
  "\"We are all here in spirit. Is there a box for spirit?\"",
]

const when_true: List<Text> = [
  "\"We are exactly as many as you say, and we resent it.\"",
  "\"How many of us? Oh, about the usual.\"",
  "\"I couldn't speak for the others. I couldn't say if there are others.\"",
]

const from_hat: List<Text> = [
  "\"There's nobody under here,\" says your hat.",
  "Your hat asks whether you are nearly there yet.",
]

// Asking again gets the next answer that fits the chamber.
pub fn answer(warren: Warren, times_asked: Size) -> Text {
  choices = answers(warren)
  choices[times_asked % choices.size]
}

fn answers(warren: Warren) -> List<Text> {
  chamber = warren.chambers[warren.here]
  count = chamber.rabbits.count()
  written = chamber.written else panic("the chamber that you're in has been written down")
  var choices = List<Text>()

  litter = warren.litter(warren.here)
  if litter > 0 and count > 0 and warren.turns_to_bell() is not none {
    cardigans = litter.with_noun("very small cardigan", "very small cardigans")
    choices.push("\"Expecting? No. I am knitting {cardigans} for unrelated reasons.\"")
  }

  for tunnel in warren.tunnels {
    if (tunnel.from == warren.here or tunnel.to == warren.here) and warren.is_courting(tunnel) {
      choices.push_unique(
        "\"I only go down that tunnel for the air,\" says someone holding flowers."
      )
    }
  }

  match chamber.aunt {
    :absent => {}
    :asleep => choices.push("\"Hmp,\" says the aunt in her sleep. \"Paws where I can see them.\"")
    :awake => choices.extend(from_waking_aunt)
  }

  if count == 0 {
    if chamber.aunt == :absent { choices.extend(from_nobody) }
  } else {
    choices.extend(
      if count > written { when_over } else if count < written { when_short } else { when_true }
    )
  }

  if warren.hat.count() > 0 { choices.extend(from_hat) }
  choices
}
