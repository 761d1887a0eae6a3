<svg xmlns="http://www.w3.org/2000/svg" viewBox="0 0 64 64" fill="none" stroke="#2b1d1f" stroke-width="1.6" stroke-linecap="round" stroke-linejoin="round">
  <path d="M46 56q14-2 13-17q-6 8-14 8z" fill="#c98a4b"/>
  <path d="M16 63q0-26 16-26t17 26z" fill="#e2aa68"/>
  <path d="M27 63v-10M37 63v-10"/>
  <path d="M22 41q10 6 20 0" stroke="#c7352e" stroke-width="4"/>
  <ellipse cx="32" cy="23" rx="15" ry="16" fill="#e2aa68"/>
  <path d="M21 10q-14 2-13 24q10 2 13-24zM43 10q14 2 13 24q-10 2-13-24z" fill="#7d4a28"/>
  <ellipse cx="32" cy="30" rx="9" ry="7" fill="#fff3dc"/>
  <path d="M29 34v4q3 4 6 0v-4z" fill="#ee7f8e"/>
  <path d="M26 19h.1M38 19h.1M31 27h2" stroke-width="4"/>
</svg>
