<svg xmlns="http://www.w3.org/2000/svg" viewBox="0 0 32 32" fill="#7a5cd0">
  <ellipse cx="5" cy="15" rx="3.2" ry="4"/>
  <ellipse cx="12" cy="7.5" rx="3.4" ry="4.6"/>
  <ellipse cx="20" cy="7.5" rx="3.4" ry="4.6"/>
  <ellipse cx="27" cy="15" rx="3.2" ry="4"/>
  <path d="M16 15c4 0 9 7 9 11s-6 2-9 2s-9 2-9-2s5-11 9-11Z"/>
</svg>
