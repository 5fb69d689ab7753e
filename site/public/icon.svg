<svg xmlns="http://www.w3.org/2000/svg" viewBox="0 0 32 32">
  <rect width="32" height="32" rx="6" fill="#f6ebd3"/>
  <rect x="11" y="20" width="10" height="10" rx="2" fill="#bd3222"/>
  <circle cx="25" cy="16" r="5" fill="#1d7446"/>
  <rect x="11" y="2" width="10" height="10" rx="2" fill="#235aa6"/>
  <circle cx="7" cy="16" r="5" fill="#85409c"/>
</svg>
