<svg xmlns="http://www.w3.org/2000/svg" viewBox="0 0 32 32">
  <rect x="2" y="2" width="13" height="13" rx="3" fill="#62b4ff"/>
  <rect x="2" y="17" width="13" height="13" rx="3" fill="#ffa8d4"/>
  <rect x="17" y="17" width="13" height="13" rx="3" fill="#55dcd2"/>
  <rect x="19" y="2" width="11" height="11" rx="3" fill="#ff6f6a" transform="rotate(18 24.5 7.5)"/>
</svg>
