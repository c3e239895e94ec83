<svg xmlns="http://www.w3.org/2000/svg" viewBox="0 0 32 32">
  <rect width="32" height="32" rx="7" fill="#1f3440"/>
  <path d="M3 17c0-5 5-7 11-7l-3 13c-5 0-8-2-8-6z" fill="#e9b02c"/>
  <path d="M16 10c4 1 6 4 9 5l4-5v13l-4-4c-3 2-7 4-12 4z" fill="#f4ecda"/>
</svg>
