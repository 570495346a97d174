@import "stet/look";

@palette { color: #17796f; gray: warm; buttons: ink }

:root {
  --font-heading: "Iowan Old Style", Charter, Georgia, "Liberation Serif", serif;
  --font-size: 14px;
  --radius: 6px;
  --paper: light-dark(#f7f4ed, #171614);
  --rule: light-dark(#ddd7c9, #37342f);
  --highlighter: #ffd43b;
  --searchable: light-dark(#1f8a7d, #3fb5a5);
  --unread: light-dark(#24211d, #d9d3c6);
  --expected: light-dark(#b3ab99, #6b655a);
}

:root, body { background: var(--paper); font-variant-numeric: tabular-nums }
h1, h2, h3, p, dl, dd, figure { margin: 0 }
h1, h2, h3 { font-family: var(--font-heading) }

/* A document's state has the same color wherever it's shown. */
[data-tone=searchable] { --tone: var(--searchable) }
[data-tone=open] { --tone: light-dark(#4a453d, #cfc8ba) }
[data-tone=scan] { --tone: light-dark(#e39a2d, #eaa944) }
[data-tone=translate] { --tone: light-dark(#9467c9, #ad88e0) }
[data-tone=index] { --tone: light-dark(#78b4e3, #5b9bd5) }
[data-tone=failed] { --tone: light-dark(#d92d20, #ff6257) }
[data-tone=skipped] { --tone: light-dark(#e9b3cd, #8f5571) }
[data-tone=expected] { --tone: var(--expected) }
[data-tone=hit] { --tone: light-dark(#ffc300, var(--highlighter)) }
[data-tone=miss] { --tone: light-dark(#e6ebe7, #2f3835) }
[data-tone=unread] { --tone: var(--unread) }

mark { border-radius: 2px; background: var(--highlighter); color: #24211d }

.toast { overflow-wrap: anywhere }

.console { max-width: 1600px; margin: 0 auto; padding: 0 28px 48px }

@media (max-width: 640px) {
  .console { padding: 0 14px 32px }
}
