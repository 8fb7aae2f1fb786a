<svg xmlns="http://www.w3.org/2000/svg" viewBox="0 0 32 32">
  <rect width="32" height="32" rx="7" fill="#12101c"/>
  <path d="M16 7 29 21Q16 28 3 21Z" fill="#f6e3ad"/>
</svg>
