<svg xmlns="http://www.w3.org/2000/svg" viewBox="0 0 64 64" fill="none" stroke="#2b1d1f" stroke-width="1" stroke-linecap="round" stroke-linejoin="round">
  <path d="M21 44h3v14h-3zM40 44h3v14h-3z" fill="#7a4a30"/>
  <path d="M19 38v-31q13-10 26 0v31z" fill="#b0703f"/>
  <path d="M23 31v-22q9-6 18 0v22z" fill="#c7423f"/>
  <path d="M28 14h.1M36 14h.1M32 19h.1M28 24h.1M36 24h.1" stroke-width="1.6"/>
  <path d="M15 43h34v20h-3l-2-15h-24l-2 15h-3z" fill="#b0703f"/>
  <path d="M14 44q-1-9 8-9h20q9 0 8 9z" fill="#c7423f"/>
</svg>
