<svg xmlns="http://www.w3.org/2000/svg" viewBox="0 0 32 32">
  <rect width="32" height="32" rx="4" fill="#3f9443"/>
  <g fill="#fff" stroke="#1d2a2a" stroke-width="2">
    <circle cx="32" cy="11" r="8"/>
    <circle cx="0" cy="21" r="8"/>
  </g>
</svg>
