import icons { Icon }
import ../rules/devices { Device }

// Lucide has no toaster, so that one is drawn here in the same style.
pub view DeviceIcon(device: Device, ...svg) {
  <svg viewBox="0 0 24 24" aria-hidden="true" ...>
    if lucide_icon(device) is some(name) {
      <Icon name={name} style.width="24px" style.height="24px"/>
    } else {
      <g fill="none" stroke="currentColor" stroke-width="2" stroke-linecap="round">
        <path d="M2 20v-6a4 4 0 0 1 4 -4h10a4 4 0 0 1 4 4v6zM20 14h3M6 16h4"/>
        <path d="M7 10v-3a2 2 0 0 1 1 -4h6a2 2 0 0 1 1 4v3"/>
      </g>
    }
  </svg>
}

table lucide_icon(device: Device) -> icons.Drawing? {
  :tv           => icons.tv
  :car          => icons.car
  :freezer      => icons.refrigerator
  :toaster      => none
  :alarm_clock  => icons.alarm_clock
  :phone        => icons.smartphone
  :console      => icons.gamepad_2
  :baby_monitor => icons.baby
  :printer      => icons.printer
  :laptop       => icons.laptop
  :doorbell     => icons.bell_ring
  :thermostat   => icons.thermometer
  :scale        => icons.weight
  :speaker      => icons.speaker
  :washer       => icons.washing_machine
  :vacuum       => icons.bot
}
