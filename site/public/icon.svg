<svg xmlns="http://www.w3.org/2000/svg" viewBox="0 0 32 32" stroke="#33262e" stroke-width="2" stroke-linejoin="round">
  <path fill="#e0322f" d="M1 1H19L15 15L1 19Z"/>
  <path fill="#ffb805" d="M19 1H31V18L15 15Z"/>
  <path fill="#2559d9" d="M1 19L15 15L18 31H1Z"/>
  <path fill="#0f9960" d="M15 15L31 18V31H18Z"/>
</svg>
