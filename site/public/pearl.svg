<svg xmlns="http://www.w3.org/2000/svg" viewBox="0 0 32 32">
  <circle cx="16" cy="16" r="15" fill="#ece6f2" stroke="#b892b4"/>
  <circle cx="16" cy="16" r="9" fill="#b892b4"/>
  <circle cx="16" cy="16" r="4" fill="#5e4034"/>
</svg>
