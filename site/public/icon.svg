<svg xmlns="http://www.w3.org/2000/svg" viewBox="0 0 32 32">
  <rect width="32" height="32" rx="8" fill="#161a2e"/>
  <g fill="none" stroke-width="3.2" stroke-linecap="round">
    <path d="M5 12.5a16 16 0 0 1 22 0" stroke="#b79bff"/>
    <path d="M10 18a9 9 0 0 1 12 0" stroke="#4fd8c4"/>
  </g>
  <circle cx="16" cy="24" r="2.8" fill="#ffc53d"/>
</svg>
