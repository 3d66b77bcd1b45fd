<svg xmlns="http://www.w3.org/2000/svg" width="120" height="36" viewBox="0 0 120 36">
  <path fill="#8fc15c" d="M0 24 6 6l5 16L20 2l3 20 9-12 4 12L44 4l7 18 7-14 5 14L74 0l2 22 9-14 5 14 7-18 7 18 10-14 6 16z"/>
  <path fill="#5f9e45" d="M0 20l4-8 7 9 5-11 7 11 5-7 8 7 4-12 8 12 7-8 5 8 8-12 4 12 9-8 5 8 5-11 8 11 9-9 4 9 4-6 4 5v10q-10 10-20 0-10 8-20 0-10 12-20 0-10 8-20 0-10 10-20 0-10 8-20 0z"/>
</svg>
