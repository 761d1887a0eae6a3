<svg xmlns="http://www.w3.org/2000/svg" viewBox="0 0 64 64" fill="none" stroke="#2b1d1f" stroke-width="1.6" stroke-linecap="round" stroke-linejoin="round">
  <path d="M10 63q0-22 16-23h12q16 1 16 23z" fill="#fff"/>
  <path d="M25 41l7 18 7-18z" fill="#7fb1e0"/>
  <ellipse cx="32" cy="27" rx="13" ry="14" fill="#efb994"/>
  <path d="M20 31q12 6 24 0q-2 16-12 18q-10-2-12-18z" fill="#d9d4cf"/>
  <path d="M27 27h.1M37 27h.1" stroke-width="3.2"/>
  <path d="M29 38h6"/>
  <path d="M20 20h24" stroke-width="3"/>
  <circle cx="37" cy="14" r="7" fill="#dfeaf2"/>
  <path d="M37 14h.1" stroke-width="3"/>
</svg>
