<svg xmlns="http://www.w3.org/2000/svg" viewBox="0 0 32 32">
  <rect x="4" y="8" width="24" height="23" rx="2" fill="#c8323f"/>
  <rect x="2" y="3" width="28" height="4" rx="1.5" fill="#e2505a" transform="rotate(-6 2 7)"/>
  <circle cx="16" cy="20" r="7.5" fill="#fbf0d9"/>
  <path d="M16 20h8" stroke="#d99f22" stroke-width="4" stroke-linecap="round"/>
  <circle cx="24" cy="20" r="3" fill="#5fd4e8"/>
</svg>
