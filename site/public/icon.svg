<svg xmlns="http://www.w3.org/2000/svg" viewBox="0 0 32 32">
  <rect width="32" height="32" rx="7" fill="#11172e"/>
  <path d="M4 9c9 0 8 15 15 15 4 0 5-8 9-10" fill="none" stroke="#fff4e0" stroke-width="3" stroke-linecap="round"/>
  <circle cx="19" cy="24" r="4" fill="#ff8aa5"/>
</svg>
