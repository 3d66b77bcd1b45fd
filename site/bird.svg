<svg xmlns="http://www.w3.org/2000/svg" viewBox="0 0 64 56">
  <path d="M28 44v11h5M36 44v11h5" fill="none" stroke="#b86f1d" stroke-width="2" stroke-linejoin="round"/>
  <path d="M53 12l11 5-11 5z" fill="#f2a72e"/>
  <path d="M1 14l16 8q10 1 13-8a12.5 12.5 0 0 1 25 3q1 30-24 30Q10 47 1 14z" fill="#3d7fc1"/>
  <path d="M54 25q-3 21-21 22-1-20 21-22z" fill="#ffd9a8"/>
  <path d="M13 27q14-5 23 1-4 12-13 9t-10-10z" fill="#285c96"/>
  <circle cx="45" cy="14" r="4" fill="#fff"/>
  <circle cx="46" cy="15" r="2.2" fill="#35211c"/>
</svg>
