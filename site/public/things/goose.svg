<svg xmlns="http://www.w3.org/2000/svg" viewBox="0 0 64 64" fill="none" stroke="#2b1d1f" stroke-width="1.6" stroke-linecap="round" stroke-linejoin="round">
  <path d="M32 54v8h-6M41 54v8h-5" stroke="#f08a3c" stroke-width="3"/>
  <path d="M15 9q1-7 8-7t7 10q-3 14-1 21q18 2 32-5q0 28-26 28q-22 0-19-20q5-14 3-20z" fill="#fff"/>
  <path d="M16 7l-13 2 9 3-7 5 14-2z" fill="#f08a3c"/>
  <path d="M30 42q10 10 21-3M19 7l7-2"/>
  <path d="M23 10h.1" stroke-width="3"/>
</svg>
