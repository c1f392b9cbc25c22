<svg xmlns="http://www.w3.org/2000/svg" viewBox="0 0 32 32">
  <rect width="32" height="32" rx="7" fill="#0b5d5b"/>
  <path d="M6 9h7M19 9h7M6 16h4M22 16h4M6 23h6M20 23h6" stroke="white" stroke-width="3" stroke-linecap="round"/>
</svg>
