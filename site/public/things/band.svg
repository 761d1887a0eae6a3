<svg xmlns="http://www.w3.org/2000/svg" viewBox="0 0 64 64" fill="none" stroke="#2b1d1f" stroke-width="1.6" stroke-linecap="round" stroke-linejoin="round">
  <path d="M10 4l22 22M56 6l-19 20" stroke="#e8c58c" stroke-width="3.5"/>
  <path d="M8 30v22q24 16 48 0v-22z" fill="#d6403a"/>
  <path d="M9 35l8 21 8-17 7 20 8-20 7 17 8-21" stroke="#ffe2a3"/>
  <ellipse cx="32" cy="30" rx="24" ry="8" fill="#fff3dc"/>
</svg>
