.wall {
  display: grid;
  grid-template-columns: repeat(auto-fill, minmax(200px, 1fr));
  gap: 12px;
  margin: 0;
  padding: 0;
  list-style: none;
}

.folder { padding: 8px 12px 10px; border: 1px solid var(--rule); border-radius: 8px; background: var(--card) }
.folder[data-priority=high] { border-color: var(--unread) }
.folder[data-priority=urgent] { border-color: var(--unread); box-shadow: 0 0 0 1.5px var(--unread) }
.folder.left-out .tiles { filter: grayscale(1); opacity: 0.15 }
.folder.left-out { background: none; color: var(--muted-foreground) }

.key { display: flex; flex-wrap: wrap; gap: 2px 14px; margin-bottom: 10px; font-size: 0.85rem; overflow-wrap: anywhere }
.key span::before { content: ""; display: inline-block; width: 10px; height: 10px; margin-right: 5px; background: var(--tone); outline: 1px solid var(--rule) }
.key [data-tone=expected]::before { border-radius: 50%; outline: 0; scale: 0.45 }

header { display: flex; align-items: center; gap: 2px; margin: 0 -4px 6px 0 }
h3 { flex: 1; font-size: 1.05rem; line-height: 1.1 }
h3 button { font: inherit; text-align: start }
h3 button:hover { text-decoration: underline }
header button.ghost:disabled { visibility: hidden }

.picture { position: relative; margin-bottom: 6px }
.tiles { display: block; width: 100%; overflow: visible }
.tiles.pointing { cursor: pointer }
.tiles path { fill: none; stroke: var(--tone); stroke-width: 0.82; stroke-linecap: square }
.tiles [data-tone=expected] { stroke-width: 0.34; stroke-linecap: round }
.tiles [data-tone=hit] { stroke-width: 1.1; filter: drop-shadow(0 0 0.08px #000) }
.tiles .cursor { stroke: var(--foreground); stroke-width: 1.2; opacity: 0.45 }

.caption { position: absolute; top: 100%; inset-inline: 0; display: grid; padding-top: 6px; background: var(--card); font-size: 0.82rem; white-space: nowrap; pointer-events: none }
.caption b { overflow: hidden; text-overflow: ellipsis }

.counts, .outlook { display: flex; align-items: center; gap: 4px; font-size: 0.82rem }
.counts { justify-content: space-between; flex-wrap: wrap }
.outlook { color: var(--muted-foreground) }
.outlook.complete { color: var(--primary-text); font-weight: 600 }

.level {
  margin-left: auto;
  padding: 0 6px;
  border-radius: 3px;
  background: var(--unread);
  color: var(--paper);
  font-size: 0.72rem;
  font-weight: 600;
}

@media (max-width: 640px) {
  .wall { grid-template-columns: repeat(2, minmax(0, 1fr)); gap: 8px }
  .folder { padding: 8px }
  h3 { font-size: 0.95rem }
}
