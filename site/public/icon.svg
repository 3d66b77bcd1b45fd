<svg xmlns="http://www.w3.org/2000/svg" viewBox="0 0 32 32">
  <rect width="32" height="32" rx="7" fill="#3a2620"/>
  <path d="M7 25V11a4.5 4.5 0 0 1 9 0v10a4.5 4.5 0 0 0 9 0V8" fill="none" stroke="#f58c8c" stroke-width="5.5" stroke-linecap="round"/>
  <circle cx="25" cy="8" r="1.2" fill="#3a2620"/>
</svg>
