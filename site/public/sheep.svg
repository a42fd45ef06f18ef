<svg xmlns="http://www.w3.org/2000/svg" viewBox="0 0 32 32">
  <rect width="32" height="32" rx="7" fill="#4a9c2f"/>
  <ellipse cx="14" cy="16" rx="10" ry="8" fill="#fff3e0"/>
  <ellipse cx="25" cy="16" rx="4.5" ry="3" fill="#2a222a"/>
  <ellipse cx="23.5" cy="16" rx="1.2" ry="6" fill="#2a222a"/>
</svg>
