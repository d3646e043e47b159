// The floor plan, and the things that are drawn on it.
import ../rules/floor_plan { Point, Wall, half_thickness }
import ../rules/house { House, Room }
import ../rules/rooms { house_height, house_width }
import ../rules/seats { Gadget }
import ./device_icon { DeviceIcon }
import ./furniture { Furniture }

const garden = 22
const door_width = 40

pub fn translate(point: Point) -> Text { "translate({point.x} {point.y})" }

// `signals` is drawn over the floors and under the walls, and `children` is drawn on top.
pub view HouseMap(house: House, signals: view(), children: view()) {
  <svg
    class="house"
    viewBox="{-garden} {-garden} {house_width + 2 * garden} {house_height + 2 * garden}"
    role="group"
    aria-label="Floor plan"
  >
    <Patterns/>
    <g aria-hidden="true">
      for i, room in house.rooms key i { <Floor room={room}/> }
      <g clip-path="url(#indoors)">signals()</g>
      for i, wall in house.floor.walls key i {
        if wall.material != :brick { <Plaster wall={wall}/> }
      }
      <rect
        class="outer-wall"
        x="-3"
        y="-3"
        width={house_width + 6}
        height={house_height + 6}
        rx="3"
      />
      for i, wall in house.floor.walls key i {
        if wall.material == :brick { <Brick wall={wall}/> }
      }
    </g>
    children()
  </svg>
}

view Patterns() {
  <defs>
    <clipPath id="indoors"><rect width={house_width} height={house_height}/></clipPath>
    <pattern id="boards" width="120" height="40" patternUnits="userSpaceOnUse">
      <path class="joint" d="M0 0h120M0 20h120M30 0v20M90 20v20"/>
    </pattern>
    <pattern id="tiles" width="20" height="20" patternUnits="userSpaceOnUse">
      <path class="joint" d="M0 0h20M0 0v20"/>
    </pattern>
    <pattern id="bricks" width="20" height="14" y="-7" patternUnits="userSpaceOnUse">
      <rect class="clay" width="20" height="14"/>
      <path class="mortar" d="M0 7h20M5 0v7M15 7v7"/>
    </pattern>
  </defs>
}

view Floor(room: Room) {
  live kind = room.device.room
  live outline =
    "M{room.area.left} {room.area.top}H{room.area.right}V{room.area.bottom}H{room.area.left}z"
  live is_tiled = @kind is :kitchen | :bathroom | :laundry

  <path class="floor {@kind.name}" d={@outline}/>
  if @kind != :garage {
    <path fill={if @is_tiled { "url(#tiles)" } else { "url(#boards)" }} d={@outline}/>
  }
  <g transform={translate(room.furniture_spot)}>
    <g transform="translate(0 -8)"><Furniture kind={@kind}/></g>
    <text class="room-name" y="41">{@kind.title}</text>
  </g>
}

// Each wall is drawn along the x axis from the origin, and this puts it in its place.
fn placement(wall: Wall) -> Text {
  "{translate(wall.point(wall.from))} rotate({if wall.runs == :down { 90 } else { 0 }})"
}

view Plaster(wall: Wall) {
  live stub = (wall.length() - door_width) / 2

  <g transform={placement(wall)}>
    if wall.material == :doorway {
      <path class="plaster" d="M0 0h{@stub}m{door_width} 0h{@stub}"/>
      <path class="threshold" d="M{@stub} 0h{door_width}"/>
    } else {
      <path class="plaster" d="M0 0h{wall.length()}"/>
    }
  </g>
}

// The outline is drawn inside the wall, so that all that looks like brick blocks the signal.
view Brick(wall: Wall) {
  <rect
    class="brick"
    transform={placement(wall)}
    y={-half_thickness}
    width={wall.length()}
    height={2 * half_thickness}
    fill="url(#bricks)"
  />
  <rect
    class="brick-outline"
    transform={placement(wall)}
    x="1"
    y={1 - half_thickness}
    width={wall.length() - 2}
    height={2 * half_thickness - 2}
    stroke-width="2"
  />
}

// A gadget in its owner's color. The children are its badges, which are drawn around the origin.
pub view Token(house: House, gadget: Gadget, children: view(), ...g) {
  live device = house.device(gadget)

  <g class="token seat-{seats.owner(gadget)}" transform={translate(house.floor.spots[gadget])} ...>
    <g class="piece">
      <circle class="disc" r="24"/>
      <DeviceIcon device={@device} x="-14" y="-14" width="28" height="28"/>
      <text class="gadget-name" y="41">{@device.noun}</text>
      children()
    </g>
  </g>
}
