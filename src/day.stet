// Carries out a line of orders, and tells what happened.
import ./orders { Order }
import ./puzzle { Site }
import ./story
import ./warren { Warren }

pub data Played { warren: Warren, events: List<Text> }

// Works on a copy, so a line with one bad order can be thrown away whole, as can a daydream.
pub fn play(start: Warren, sites: [Site], orders: [Order]) -> Played {
  var warren = copy start, events = List<Text>()
  for order in orders {
    (action, times) = order.resolve(sites, warren)
    if action == :wait { events.push("You wait, and look official.") }
    for _ in 0..times {
      before = copy warren
      litters = warren.act(action)
      if story.action(sites, before, action) is some(event) { events.push(event) }
      if litters is some(kits) { events.push(story.bell(kits)) }
    }
  }

  Played { warren, events }
}
