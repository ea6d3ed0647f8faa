.help { width: min(38rem, 100vw - 1.5rem); max-width: none; font-size: 0.95rem; }
h2 { margin: 0; outline: none; }
p, ul { margin: 0.8rem 0; color: inherit; }
li + li { margin-top: 0.3rem; }
.primary { position: sticky; bottom: 0; width: 100%; height: 2.75rem; font-weight: 700; }
