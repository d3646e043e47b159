// What makes each room recognizable. Every drawing is centered on the origin, and fits in a box of
// 84 by 64.
import ../rules/devices { RoomKind }

pub view Furniture(kind: RoomKind) {
  <g class="furniture">
    match kind {
      :living_room => {
        <ellipse class="cloth" cy="8" rx="42" ry="24"/>
        <rect class="blue" x="-38" y="-32" width="76" height="28" rx="7"/>
        <path d="M-29 -4v-19h58v19M-10 -23v19M10 -23v19"/>
        <rect class="wood" x="-17" y="6" width="34" height="16" rx="5"/>
      }
      :garage => {
        <rect class="wood" x="-40" y="-32" width="80" height="20" rx="2"/>
        <path d="M-30 -22h16M-14 -26v8M2 -26l10 8M24 -27v10"/>
        <circle class="white" cx="-22" cy="16" r="14"/>
        <circle class="white" cx="22" cy="16" r="14"/>
        <path class="frame" d="M-22 16l14 -18h22l-14 18zM22 16l-10 -23h7M0 16l-10 -22h-5"/>
      }
      :kitchen => {
        <path class="wood" d="M-42 -32h84v26h-58v38h-26z"/>
        <rect class="blue" x="-37" y="0" width="16" height="24" rx="4"/>
        <rect class="white" x="2" y="-29" width="36" height="20" rx="2"/>
        <circle cx="11" cy="-19" r="5"/>
        <circle cx="29" cy="-19" r="5"/>
        <circle class="white" cx="16" cy="17" r="14"/>
        <circle class="pink" cx="16" cy="17" r="4"/>
      }
      :bedroom => {
        <rect class="wood" x="-42" y="-32" width="14" height="14" rx="2"/>
        <rect class="wood" x="28" y="-32" width="14" height="14" rx="2"/>
        <rect class="white" x="-25" y="-32" width="50" height="64" rx="4"/>
        <rect x="-20" y="-27" width="18" height="11" rx="4"/>
        <rect x="2" y="-27" width="18" height="11" rx="4"/>
        <rect class="pink" x="-25" y="-10" width="50" height="42" rx="4"/>
        <path d="M-25 -1h50"/>
      }
      :playroom => {
        <circle class="green" r="31"/>
        <circle r="21" stroke-dasharray="5 4"/>
        <rect class="pink" x="-13" y="-11" width="12" height="12" transform="rotate(-15)"/>
        <rect class="blue" x="1" y="-1" width="12" height="12" transform="rotate(12)"/>
        <circle class="white" cx="32" cy="22" r="7"/>
      }
      :study => {
        <rect class="blue" x="-13" y="2" width="26" height="26" rx="9"/>
        <rect class="wood" x="-38" y="-28" width="76" height="34" rx="3"/>
        <path class="white" d="M-14 -20l14 2l14 -2v17l-14 2l-14 -2zM0 -18v17"/>
        <circle class="green" cx="27" cy="-17" r="6"/>
      }
      :hall => {
        <rect class="wood" x="-40" y="-28" width="54" height="56" rx="2"/>
        <path d="M-31 -28v56M-22 -28v56M-13 -28v56M-4 -28v56M5 -28v56"/>
        <circle class="green" cx="30" cy="16" r="11"/>
        <path d="M30 8v16M23 12l14 8M23 20l14 -8"/>
      }
      :bathroom => {
        <rect class="white" x="-38" y="-30" width="76" height="38" rx="14"/>
        <rect class="blue" x="-32" y="-24" width="64" height="26" rx="11"/>
        <circle class="white" cx="-22" cy="-11" r="2.5"/>
        <rect class="pink" x="-20" y="14" width="40" height="16" rx="4"/>
      }
      :laundry => {
        <path class="blue" d="M-40 -28h50q26 2 30 11q-4 9 -30 11h-50z"/>
        <circle class="wood" cx="-20" cy="16" r="15"/>
        <circle class="white" cx="-20" cy="16" r="9"/>
        <path class="pink" d="M12 4h9v14l7 5a4.5 4.5 0 0 1 -5 7l-11 -8z"/>
      }
    }
  </g>
}
