<svg xmlns="http://www.w3.org/2000/svg" viewBox="0 0 64 64" fill="none" stroke="#2b1d1f" stroke-width="1.6" stroke-linecap="round" stroke-linejoin="round">
  <path d="M22 46l-14-18 24 8 24-8-14 18z" fill="#c7352e"/>
  <path d="M10 63q0-22 16-23h12q16 1 16 23z" fill="#57467d"/>
  <ellipse cx="32" cy="27" rx="13" ry="14" fill="#e9d9c4"/>
  <path d="M27 27h.1M37 27h.1" stroke-width="3.2"/>
  <path d="M23 22l7 3M41 22l-7 3M32 33q-9 5-11-1M32 33q9 5 11-1" stroke-width="2.2"/>
  <path d="M15 19v-3h7l-2-14h24l-2 14h7v3z" fill="#57467d"/>
  <path d="M23 13h18" stroke="#c7352e" stroke-width="3"/>
</svg>
