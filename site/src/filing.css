.filing { display: grid; grid-template-columns: minmax(0, 1fr); gap: 4px; margin-top: 4px; font-size: 0.82rem; line-height: 1.35 }
.filed { color: var(--muted-foreground); text-wrap: wrap }
.filed b { color: var(--foreground) }
.since { display: flex; align-items: center; justify-content: space-between; gap: 8px; font-weight: 600 }

/* These lie over the rest of the card, which opens its search. */
.since button, .later { position: relative }

.later { margin: 0; padding: 0; list-style: none }
.later li { margin: 0; padding: 5px 0; border-top: 1px solid var(--rule) }
.later p { font: 0.95rem/1.3 var(--font-heading) }
