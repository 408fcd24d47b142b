<svg xmlns="http://www.w3.org/2000/svg" viewBox="0 0 64 64">
  <rect width="64" height="64" rx="14" fill="#0a1c2e"/>
  <circle cx="45" cy="39" r="10" fill="#ffd83d"/>
  <path d="M4 47q7-6 14 0t14 0 14 0 14 0v9H4z" fill="#0a1c2e"/>
  <path d="M4 47q7-6 14 0t14 0 14 0 14 0" fill="none" stroke="#8fd0f5" stroke-width="4"/>
  <path d="M7 19q14-4 21 7 6-15 22-15-14 6-20 22l-6 5 1-7q-6-9-18-12z" fill="#fff"/>
</svg>
