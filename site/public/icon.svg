<svg xmlns="http://www.w3.org/2000/svg" viewBox="0 0 32 32">
  <path d="M 4 2 H 19 q 3 0 3 3 V 14 q 0 3 -3 3 H 9 L 4 22 V 17 q -3 0 -3 -3 V 5 q 0 -3 3 -3" fill="#ad2f27"/>
  <path d="M 28 11 H 13 q -3 0 -3 3 V 23 q 0 3 3 3 H 23 L 28 31 V 26 q 3 0 3 -3 V 14 q 0 -3 -3 -3" fill="#24559c"/>
  <path d="M 15 17 q 5.5 7 11 0" fill="none" stroke="#fff" stroke-width="2.5" stroke-linecap="round"/>
</svg>
