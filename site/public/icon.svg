<svg xmlns="http://www.w3.org/2000/svg" viewBox="0 0 32 32">
  <rect width="32" height="32" rx="7" fill="#171a31"/>
  <path d="M 4 16 Q 16 3 28 16 Q 16 29 4 16 Z" fill="none" stroke="#8fe3ff" stroke-width="2"/>
  <circle cx="16" cy="16" r="4" fill="#8fe3ff"/>
</svg>
