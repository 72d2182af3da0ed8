<svg xmlns="http://www.w3.org/2000/svg" viewBox="0 0 32 32">
  <rect width="32" height="32" rx="7" fill="#0d2f38"/>
  <path d="M6 10h20" stroke="#d9953b" stroke-width="4" stroke-linecap="round"/>
  <path d="M6 21q3.3-5 6.7 0t6.6 0 6.7 0" fill="none" stroke="#5fd0df" stroke-width="4" stroke-linecap="round"/>
</svg>
