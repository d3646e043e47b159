// The rooms that every house has, and the devices that may turn up in them.

// These are in order of size, so the living room is always the largest.
pub table RoomKind | title: Str {
  living_room      | "living room"
  garage           | "garage"
  kitchen          | "kitchen"
  bedroom          | "bedroom"
  playroom         | "playroom"
  study            | "study"
  hall             | "hall"
  bathroom         | "bathroom"
  laundry          | "laundry"
}

pub table Device | noun: Str      | room: RoomKind {
  tv             | "TV"           | :living_room
  car            | "car"          | :garage
  freezer        | "freezer"      | :garage
  toaster        | "toaster"      | :kitchen
  alarm_clock    | "alarm clock"  | :bedroom
  phone          | "phone"        | :bedroom
  console        | "console"      | :playroom
  baby_monitor   | "baby monitor" | :playroom
  printer        | "printer"      | :study
  laptop         | "laptop"       | :study
  doorbell       | "doorbell"     | :hall
  thermostat     | "thermostat"   | :hall
  scale          | "scale"        | :bathroom
  speaker        | "speaker"      | :bathroom
  washer         | "washer"       | :laundry
  vacuum         | "vacuum"       | :laundry
}

// blame.stet knows the movie by this topic, so no other may be the same. story.stet's title for a
// TV that cuts in, and its claims, speak of the movie in their own words.
pub const movie: Literal = "the movie"

// What a device has to say, from its shortest message to its longest. Each can follow "ruined".
pub table topics(device: Device) -> [Literal; 3] {
  :tv           => ["the weather forecast", "the cup final", movie]
  :car          => ["the tire warning", "the charging report", "the map update"]
  :freezer      => ["the open-door alarm", "the pea inventory", "the ice cream order"]
  :toaster      => ["the toast alert", "the crumb report", "the bagel firmware"]
  :alarm_clock  => ["the snooze request", "the time check", "the snoring analysis"]
  :phone        => ["the thumbs-up", "the group chat", "the cat video"]
  :console      => ["the high score", "the boss fight", "the day-one patch"]
  :baby_monitor => ["the hiccup", "the first word", "the lullaby"]
  :printer      => ["the plea for cyan", "the boarding pass", "the tax return"]
  :laptop       => ["the sick note", "the homework", "the job interview"]
  :doorbell     => ["the ding-dong", "the parcel photo", "the squirrel footage"]
  :thermostat   => ["the draft complaint", "the heating plan", "the gas bill"]
  :scale        => ["the bad news", "the second opinion", "the diet plan"]
  :speaker      => ["the jingle", "the podcast", "the shower ballad"]
  :washer       => ["the spin warning", "the lost sock notice", "the victory tune"]
  :vacuum       => ["the cry for help", "the dust census", "the map of the sofa"]
}
