import shading { vec2 }
import ./names { Name }
import ./patterns { Pattern }
import ./helpers/tracks { watch_alone }

test "Trace counts the laps that a real marble takes, and keeps to its word as the ghost rolls" {
  var toy = Toy(:pumps)
  toy.advance(1, 31)
  toy.drop_ghost(vec2(44, 0), 9)
  seat = toy.ghost?.seat() else panic("it was dropped")
  laps = watch_alone(toy.marbles.track, toy.rocking, seat, toy.beat).size / beats_per_lap
  said = forecast(toy)
  expect laps > 1 and said.ends_with("on a route that takes {laps} laps of the dial.")
  for _ in 0..2 * beats_per_lap {
    toy.advance(1, 1)
    expect forecast(toy) == said
  }
}

test "naming a ready-made table leaves its caption" {
  var toy = Toy(:blank)
  expect title(toy) == "Untitled"
  toy.rename(Name("Mill"))
  expect title(toy) == "Mill" and caption(toy) == Pattern.blank.caption
}
