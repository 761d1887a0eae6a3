<svg xmlns="http://www.w3.org/2000/svg" viewBox="0 0 64 64" fill="none" stroke="#2b1d1f" stroke-width="1.6" stroke-linecap="round" stroke-linejoin="round">
  <path d="M23 63v-11l-15-17q1-6 7-3l6 6-4-26q4-5 7 0l4 16v-23q4-5 8 0v23l4-19q5-4 7 1l-3 21 6-12q5-2 6 3l-11 30v11z" fill="#efb994"/>
  <path d="M28 38h.1M39 41h.1M31 49h.1M39 56h.1" stroke="#dc3f4c" stroke-width="6"/>
  <path d="M34 34h.1M22 45h.1M44 36h.1M28 58h.1M32 18h.1M40 48h.1M22 23h.1" stroke="#dc3f4c" stroke-width="3"/>
</svg>
