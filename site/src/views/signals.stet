// Draws signals on the floor plan, and the shadows that brick casts in them.
import ../rules/floor_plan { Point, Wall, half_line_width }
import ../rules/house { House }
import ../rules/seats { Gadget }

// Shades all that a gadget can't hear, and joins it to each of the others.
pub view Earshot(house: House, listener: Gadget) {
  live spot = house.floor.spots[listener]

  <g class="shadows"><Shadows house={house} lamp={@spot}/></g>
  for talker, other in house.floor.spots key talker {
    if talker == listener { continue }
    <line
      class={if house.floor.hears(listener, talker) { "heard" } else { "unheard" }}
      x1={@spot.x}
      y1={@spot.y}
      x2={other.x}
      y2={other.y}
      stroke-width={2 * half_line_width}
    />
  }
}

// Rings that spread from a talker, as far as the brick lets them.
pub view Ripples(house: House, talker: Gadget) {
  live spot = house.floor.spots[talker]

  <mask id="reach-{talker}">
    <rect width="100%" height="100%" fill="white"/>
    <Shadows house={house} lamp={@spot}/>
  </mask>
  <g class="shadows faint"><Shadows house={house} lamp={@spot}/></g>
  <g class="ripples seat-{seats.owner(talker)}" mask="url(#reach-{talker})">
    for ring in 0..4 {
      <circle cx={@spot.x} cy={@spot.y} r="600" style.animation-delay="{-500 * ring}ms"/>
    }
  </g>
}

// A jagged line between two gadgets that are talking over each other.
pub view Spark(from: Point, to: Point) {
  <polyline class="spark" points={zigzag(from, to)}/>
}

fn zigzag(from: Point, to: Point) -> Text {
  (dx, dy) = (F64(to.x - from.x), F64(to.y - from.y))
  length = (dx * dx + dy * dy).sqrt()
  steps = (length / 24.0).to_int_clamped(2, 60)
  corners = List.filled_by(steps + 1, step => {
    along = F64(step) / F64(steps)
    aside = (if step % 2 == 0 { 7.0 } else { -7.0 }) / length
    "{F64(from.x) + dx * along - dy * aside},{F64(from.y) + dy * along + dx * aside}"
  })

  corners.join(" ")
}

view Shadows(house: House, lamp: Point) {
  for i, wall in house.floor.walls key i {
    if wall.material == :brick { <polygon points={shadow(wall, lamp)}/> }
  }
}

// A shadow starts at the two corners that are outermost as the lamp sees them. Its far edge is well
// outside the house, where it's clipped.
fn shadow(wall: Wall, lamp: Point) -> Text {
  corners = wall.corners()
  var a = corners[0], b = corners[0]
  for corner in corners {
    if is_clockwise(lamp, corner, a) { a = corner }
    if is_clockwise(lamp, b, corner) { b = corner }
  }

  "{a.x},{a.y} {b.x},{b.y} {far_behind(b, lamp)} {far_behind(a, lamp)}"
}

fn is_clockwise(lamp: Point, from: Point, to: Point) -> Bool {
  (from.x - lamp.x) * (to.y - lamp.y) > (from.y - lamp.y) * (to.x - lamp.x)
}

fn far_behind(corner: Point, lamp: Point) -> Text {
  "{corner.x + 30 * (corner.x - lamp.x)},{corner.y + 30 * (corner.y - lamp.y)}"
}

expect shadow(Wall { runs: :down, at: 28, from: 10, to: 12 }, Point { x: 10, y: 11 })
  == "20,10 20,12 320,42 320,-20"

// Seen end on, a wall is as wide as it's thick.
expect shadow(Wall { runs: :across, at: 50, from: 20, to: 90 }, Point { x: 10, y: 50 })
  == "20,42 20,58 320,298 320,-198"
