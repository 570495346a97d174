h2 { margin-top: 2px; font-size: 1.15rem }
.saved { display: grid; grid-template-columns: minmax(0, 1fr); gap: 8px; margin: 0; padding: 0; list-style: none; outline: 0 }

li { position: relative; padding: 8px 12px 10px; border: 1px solid var(--rule); border-radius: 8px; background: var(--card) }
li:hover { border-color: var(--unread) }

header { display: flex; align-items: baseline; justify-content: space-between; gap: 8px }
header small { color: var(--muted-foreground); white-space: nowrap }
h3 { min-width: 0; font-size: 1.15rem; overflow-wrap: anywhere }
h3 button { position: static; font: inherit }

/* The whole card opens its search. */
h3 button::after { content: ""; position: absolute; inset: 0 }

.owner { display: flex; align-items: center; justify-content: space-between; margin-bottom: 5px; color: var(--muted-foreground); font-size: 0.82rem }
.owner b { font-weight: 600 }
.deadline { display: flex; align-items: center; gap: 4px; margin-top: 6px; color: var(--muted-foreground); font-size: 0.82rem }
.deadline :global(.standing) { margin-left: auto }
.remove { position: relative; margin: -4px }
mark { padding: 0 5px; font-size: 0.75rem; font-weight: 600; white-space: nowrap }

@media (max-width: 1180px) {
  .saved { grid-template-columns: none; grid-auto-flow: column; grid-auto-columns: 290px; padding-bottom: 6px; overflow-x: auto }
}
