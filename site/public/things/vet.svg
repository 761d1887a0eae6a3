<svg xmlns="http://www.w3.org/2000/svg" viewBox="0 0 64 64" fill="none" stroke="#2b1d1f" stroke-width="1.6" stroke-linecap="round" stroke-linejoin="round">
  <circle cx="32" cy="22" r="19" fill="#3a2620"/>
  <path d="M10 63q0-22 16-23h12q16 1 16 23z" fill="#55bfa5"/>
  <ellipse cx="32" cy="27" rx="13" ry="14" fill="#b9794f"/>
  <path d="M27 27h.1M37 27h.1" stroke-width="3.2"/>
  <path d="M28 34q4 3 8 0"/>
  <path d="M23 42q-2 13 7 13M41 42q2 13-7 13" stroke="#f4efe6"/>
  <circle cx="32" cy="56" r="3.5" fill="#d9dde2"/>
  <path d="M19 21q13-17 26 0z" fill="#55bfa5"/>
</svg>
