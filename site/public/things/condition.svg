<svg xmlns="http://www.w3.org/2000/svg" viewBox="0 0 64 64" fill="none" stroke="#2b1d1f" stroke-width="1.6" stroke-linecap="round" stroke-linejoin="round">
  <path d="M14 26q0-8 9-9v-6h16v6q9 1 9 9v31q0 5-5 5h-24q-5 0-5-5z" fill="#c9772e"/>
  <path d="M20 3h22v9h-22z" fill="#f4efe6"/>
  <path d="M14 29h34v24h-34z" fill="#fff"/>
  <path d="M31 35v12M25 41h12" stroke="#d6403a" stroke-width="5" stroke-linecap="square"/>
  <path d="M47 59l10-7" stroke-width="9"/>
  <path d="M47 59l10-7" stroke="#8fdcc8" stroke-width="5.5"/>
</svg>
