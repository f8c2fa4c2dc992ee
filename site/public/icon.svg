<svg xmlns="http://www.w3.org/2000/svg" viewBox="0 0 32 32">
  <rect x="1.5" y="1.5" width="29" height="29" rx="5" fill="#dfbf87" stroke="#3a2a1f" stroke-width="3"/>
  <path d="M16 5c7 0 6 9 4 13h-8c-2-4-3-13 4-13zM12 20h8v3a4 4 0 0 1-8 0z" fill="#c9552b" transform="rotate(20 16 16)"/>
</svg>
