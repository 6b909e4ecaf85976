<svg xmlns="http://www.w3.org/2000/svg" viewBox="0 0 32 32">
  <rect x="8" y="8" width="16" height="22" rx="4" fill="#fff" stroke="#2a7c80" stroke-width="2"/>
  <path d="M9 17h14v9a3 3 0 0 1-3 3h-8a3 3 0 0 1-3-3z" fill="#d9952f"/>
  <rect x="8" y="2" width="16" height="7" rx="2" fill="#2a7c80"/>
</svg>
