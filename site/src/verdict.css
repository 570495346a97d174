.verdict { display: grid; gap: 5px }
.found { display: flex; align-items: baseline; justify-content: space-between; gap: 8px; color: var(--muted-foreground); font-size: 0.85rem }
.found strong { color: var(--foreground); font-size: 1rem }

.sight { display: flex; height: 9px }
.sight span { flex-basis: 0; transition: flex-grow 0.2s linear }
.seen { background: var(--searchable) }
.unread { background: var(--unread) }
.unread.any { min-width: 3px }
.beyond { background: radial-gradient(var(--expected) 1px, transparent 1.4px) 0 0 / 4.5px 4.5px }

.ready { font-size: 0.82rem; line-height: 1.35; text-wrap: wrap }
.blind-spot { color: var(--muted-foreground); font-size: 0.82rem; line-height: 1.35; text-wrap: wrap }
.empty-handed .blind-spot { color: var(--foreground); font-weight: 600 }
