<svg xmlns="http://www.w3.org/2000/svg" viewBox="0 0 32 32">
  <path d="M2 4h28v6H2zM2 13h11v6H2zM24 13h6v6h-6zM2 22h20v6H2z" fill="#2a8577"/>
  <path d="M14.5 13h8v6h-8zM23.5 22H30v6h-6.5z" fill="#eda53a"/>
</svg>
