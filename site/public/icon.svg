<svg xmlns="http://www.w3.org/2000/svg" viewBox="0 0 32 32">
  <rect width="32" height="32" rx="7" fill="#245f82"/>
  <path d="M10 29l4-16h4l4 16z" fill="#d9622f"/>
  <path d="M8 5l16 16M24 5 8 21" stroke="#faf5e8" stroke-width="3.5" stroke-linecap="round"/>
</svg>
