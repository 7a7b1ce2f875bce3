<svg xmlns="http://www.w3.org/2000/svg" viewBox="0 0 32 32">
  <rect y="5" width="32" height="22" rx="4" fill="#f2564b"/>
  <rect x="4" y="10" width="24" height="11" rx="5.5" fill="#1b1830"/>
  <circle cx="10" cy="15.5" r="3.5" fill="#f8efd9"/>
  <circle cx="22" cy="15.5" r="3.5" fill="#f8efd9"/>
</svg>
