<svg xmlns="http://www.w3.org/2000/svg" viewBox="0 0 32 32">
  <rect width="32" height="32" rx="7" fill="#231a52"/>
  <path d="M10 11h12v21" fill="none" stroke="#ffc845" stroke-width="3"/>
  <circle cx="9" cy="11" r="5.5" fill="#ffc845"/>
  <path d="m18 5 10 10" stroke="#eef5ff" stroke-width="3.5" stroke-linecap="round"/>
</svg>
