import test_tabs { css }
import ../helpers { open_game, solo }
import ../rules/house

with test_tabs

test "the gadgets and the brick are drawn where the rules have them" {
  tab = open_game(solo)
  floor = house.generate(solo.number).floor
  for gadget, spot in floor.spots {
    expect tab.attribute(css("#gadget-{gadget}"), "transform") == "translate({spot.x} {spot.y})"
  }

  bricks = floor.walls.filter(wall => wall.material == :brick)
  expect tab.count(css(".brick")) == bricks.size and bricks.size >= 2
  for wall in bricks {
    placed = match wall.runs {
      :across => "translate({wall.from} {wall.at}) rotate(0)"
      :down => "translate({wall.at} {wall.from}) rotate(90)"
    }

    expect tab.attribute(css(".brick[transform='{placed}']"), "width") == "{wall.to - wall.from}"

    // Half of a stroke is outside its rectangle, which brings this one just to the brick's edges.
    outline = css(".brick-outline[transform='{placed}']")
    expect ["x", "y", "width", "height", "stroke-width"].map(
      name => tab.attribute(outline, name) else ""
    ) == ["1", "-7", "{wall.to - wall.from - 2}", "14", "2"]
  }
}

test "the broken line runs from the toaster to the TV that it can't hear" {
  tab = open_game(solo)
  floor = house.generate(solo.number).floor
  tab.hover("Your toaster")
  expect tab.count(css(".shadows polygon")) == tab.count(css(".brick"))
  expect tab.attribute(css(".unheard"), "x2") == "{floor.spots[6].x}"
  expect tab.attribute(css(".unheard"), "y1") == "{floor.spots[2].y}"
}
