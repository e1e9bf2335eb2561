<svg xmlns="http://www.w3.org/2000/svg" viewBox="0 0 32 32">
  <circle cx="16" cy="16" r="16" fill="#b4432a"/>
  <circle cx="16" cy="8.5" r="5" fill="#cfe8c4"/>
  <circle cx="22.5" cy="19.8" r="5" fill="#fbdf9d"/>
  <circle cx="9.5" cy="19.8" r="5" fill="#cfe2fa"/>
</svg>
