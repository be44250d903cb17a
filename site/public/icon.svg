<svg xmlns="http://www.w3.org/2000/svg" viewBox="0 0 32 32">
  <rect width="32" height="32" rx="6" fill="#f5bb2b"/>
  <path d="M19 3 7 18h7l-2 11 13-16h-8z" fill="#c9301c"/>
</svg>
