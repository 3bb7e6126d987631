<svg xmlns="http://www.w3.org/2000/svg" viewBox="-12 -12 24 24">
  <path fill="#f5b556" d="M0 -12 11 -6V6L0 12 -11 6V-6Z"/>
  <path fill="#1d1430" transform="scale(0.95 1.2)" d="M0 -1.5 1 -3.2 1.5 -1Q4 -1.5 6 -4Q9 -2.5 10.5 1Q8 0 7 2Q5 0.5 3.5 2.5Q1.5 2 0 4.5Q-1.5 2 -3.5 2.5Q-5 0.5 -7 2Q-8 0 -10.5 1Q-9 -2.5 -6 -4Q-4 -1.5 -1.5 -1L-1 -3.2Z"/>
</svg>
