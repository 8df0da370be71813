// What the page says about the toy.
import ./rocking { beats_per_lap }
import ./toy { Toy }

pub fn title(toy: Toy) -> Text { toy.name?.text else "Untitled" }

pub fn caption(toy: Toy) -> Text { toy.pattern?.caption else title(toy) }

// What Trace says of the route that its ghost will end up on.
pub fn forecast(toy: Toy) -> Text {
  spec fate = toy.ghost_route()?.fate
  claim result.is_empty() == (fate is none)
  claim if fate == :sticks { result == "Your lone marble will stick." }
  claim if fate == :clockwise {
    result.starts_with("Your lone marble will circulate clockwise,")
  }

  claim if fate == :counterclockwise {
    result.starts_with("Your lone marble will circulate counterclockwise,")
  }

  route = toy.ghost_route() else return ""
  if route.fate == :sticks { return "Your lone marble will stick." }
  laps = (route.hops.size / beats_per_lap).with_noun("lap", "laps")
  "Your lone marble will circulate {route.fate.name}, on a route that takes {laps} of the dial."
}
