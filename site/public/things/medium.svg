<svg xmlns="http://www.w3.org/2000/svg" viewBox="0 0 64 64" fill="none" stroke="#2b1d1f" stroke-width="1.6" stroke-linecap="round" stroke-linejoin="round">
  <path d="M10 63q0-22 16-23h12q16 1 16 23z" fill="#b04a9c"/>
  <ellipse cx="32" cy="27" rx="13" ry="14" fill="#dba178"/>
  <path d="M24 27q3 3 6 0M34 27q3 3 6 0M30 35h4"/>
  <path d="M18 24q-5-21 14-21t14 21q-8-2-14-8q-6 6-14 8z" fill="#8a5fd0"/>
  <circle cx="32" cy="13" r="3.5" fill="#f6cf55"/>
  <path d="M18 29a3.5 3.5 0 1 0 .1 0M46 29a3.5 3.5 0 1 0 .1 0" stroke="#f6cf55"/>
  <circle cx="32" cy="53" r="10" fill="#bdf0f2"/>
  <path d="M26 52q1-5 6-5" stroke="#fff" stroke-width="2.5"/>
</svg>
