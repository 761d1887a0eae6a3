<svg xmlns="http://www.w3.org/2000/svg" viewBox="0 0 64 64" fill="none" stroke="#2b1d1f" stroke-width="1.6" stroke-linecap="round" stroke-linejoin="round">
  <path d="M13 61v-18q-10-2-10-10q6 2 10 0q0-23 19-23t19 23q4 2 10 0q0 8-10 10v18l-7-5-6 5-6-5-6 5-6-5z" fill="#eef5ff"/>
  <path d="M17 14l28-5M22 13q-1-10 8-11t11 8z" fill="#a887d4"/>
  <circle cx="39" cy="7" r="3" fill="#f5a9b0"/>
  <path d="M25 24v3M39 24v3" stroke-width="4"/>
  <ellipse cx="32" cy="35" rx="3" ry="4" fill="#2b1d1f"/>
  <path d="M20 42q12 11 24 0" stroke="#a9b6d3" stroke-width="3.5" stroke-dasharray="0 4.5"/>
</svg>
