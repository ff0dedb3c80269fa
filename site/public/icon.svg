<svg xmlns="http://www.w3.org/2000/svg" viewBox="0 0 32 32">
  <rect x="5" y="1" width="22" height="30" rx="3" fill="#c8483c"/>
  <path d="M17 22V8c1 4 6 4 5 9" fill="none" stroke="#ffdf55" stroke-width="2.5" stroke-linejoin="round"/>
  <circle cx="14" cy="22" r="4" fill="#ffdf55"/>
</svg>
