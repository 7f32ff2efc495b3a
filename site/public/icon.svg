<svg xmlns="http://www.w3.org/2000/svg" viewBox="0 0 32 32">
  <rect width="32" height="32" rx="7" fill="#17332f"/>
  <circle cx="16" cy="7" r="3.5" fill="#fff"/>
  <path d="M7 16l9-3 9-5M16 13v6l-4 7m4-7l4 7" fill="none" stroke="#fff" stroke-width="3" stroke-linecap="round"/>
  <path d="M8 28h16" stroke="#e3b653" stroke-width="3"/>
</svg>
