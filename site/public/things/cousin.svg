<svg xmlns="http://www.w3.org/2000/svg" viewBox="0 0 64 64" fill="none" stroke="#2b1d1f" stroke-width="1.6" stroke-linecap="round" stroke-linejoin="round">
  <path d="M10 63q0-22 16-23h12q16 1 16 23z" fill="#f08a3c"/>
  <path d="M19 52h.1M30 57h.1M42 50h.1M47 59h.1M31 47h.1" stroke="#fff3dc" stroke-width="4"/>
  <ellipse cx="32" cy="27" rx="13" ry="14" fill="#efb994"/>
  <path d="M27 27h.1M37 27h.1" stroke-width="3.2"/>
  <path d="M25 32h14q-1 7-7 7t-7-7z" fill="#fff"/>
  <path d="M19 21q0-13 13-13t13 10l12 3z" fill="#4f86b8"/>
  <path d="M32 8v-4"/>
  <path d="M23 3h18" stroke="#f6cf55" stroke-width="3"/>
</svg>
