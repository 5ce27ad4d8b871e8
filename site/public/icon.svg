<svg xmlns="http://www.w3.org/2000/svg" viewBox="0 0 32 32">
  <rect width="32" height="32" rx="7" fill="#ffd84d"/>
  <path d="M16 7v18M8.2 11.5l15.6 9M8.2 20.5l15.6-9" stroke="#17140a" stroke-width="4" stroke-linecap="round"/>
</svg>
