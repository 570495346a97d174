<svg xmlns="http://www.w3.org/2000/svg" viewBox="0 0 16 16">
  <path fill="#1f8a7d" d="M0 0h7v7H0z"/>
  <path fill="#ffc300" d="M9 0h7v7H9z"/>
  <path fill="#4a453d" d="M0 9h7v7H0z"/>
  <circle fill="#b3ab99" cx="12.5" cy="12.5" r="2"/>
</svg>
