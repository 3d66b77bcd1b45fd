<svg xmlns="http://www.w3.org/2000/svg" width="260" height="260" viewBox="0 0 260 260">
  <g fill="#47302a">
    <ellipse cx="30" cy="40" rx="9" ry="6"/><ellipse cx="190" cy="150" rx="12" ry="7"/>
    <ellipse cx="95" cy="225" rx="7" ry="5"/><circle cx="140" cy="30" r="3"/>
    <circle cx="70" cy="130" r="3"/><circle cx="235" cy="70" r="4"/><circle cx="225" cy="235" r="2"/>
  </g>
  <g fill="#2f1e19">
    <circle cx="110" cy="85" r="4"/><circle cx="20" cy="185" r="5"/><circle cx="160" cy="205" r="3"/>
    <circle cx="200" cy="15" r="3"/><circle cx="130" cy="160" r="2"/>
  </g>
</svg>
