<svg xmlns="http://www.w3.org/2000/svg" viewBox="0 0 32 32">
  <rect width="32" height="32" rx="7" fill="#07070f"/>
  <path d="M8 23l6-3-1-5 6 1-1-5 6-2" fill="none" stroke="#fff" stroke-width="2" stroke-linejoin="round"/>
  <circle cx="8" cy="23" r="5" fill="#ffb547"/>
  <circle cx="24" cy="9" r="5" fill="#52c7ff"/>
</svg>
