<svg xmlns="http://www.w3.org/2000/svg" viewBox="0 0 64 64" fill="none" stroke="#2b1d1f" stroke-width="1.6" stroke-linecap="round" stroke-linejoin="round">
  <path d="M30 8h4v47h10l3 7h-30l3-7h10z" fill="#e2b04a"/>
  <path d="M12 18l-9 22M12 18l9 22M52 10l-9 22M52 10l9 22" stroke="#e2b04a"/>
  <path d="M11 17l42-8" stroke="#e2b04a" stroke-width="4"/>
  <path d="M1 40h22q-2 8-11 8t-11-8zM41 32h22q-2 8-11 8t-11-8z" fill="#f6cf55"/>
  <circle cx="32" cy="12" r="4" fill="#f6cf55"/>
</svg>
