.help { width: min(34rem, 100vw - 24px); max-width: none }
.help > * + * { margin-top: 12px }
h2 { font-size: 1.4rem; outline: none }
ul { padding-left: 1.2em }
