<svg xmlns="http://www.w3.org/2000/svg" viewBox="-16 -16 32 32">
  <circle r="14.5" fill="#10265c" stroke="#dcb765" stroke-width="3"/>
  <path d="M0-11 9.5 5.5h-19zM0 11l9.5-16.5h-19z" fill="#dcb765"/>
  <circle r="3.5" fill="#b5332e"/>
</svg>
