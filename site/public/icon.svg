<svg xmlns="http://www.w3.org/2000/svg" viewBox="0 0 32 32" fill="none" stroke-width="7">
  <rect width="32" height="32" rx="7" fill="#1d2545"/>
  <path d="M22 5c0 11-12 11-12 22" stroke="#e47494"/>
  <path d="M10 5c0 11 12 11 12 22" stroke="#ffd166"/>
</svg>
