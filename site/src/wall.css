.wall {
  display: grid;
  grid-template-columns: repeat(auto-fill, minmax(200px, 1fr));
  gap: 12px;
  margin: 0;
  padding: 0;
  list-style: none;
}

.folder { padding: 8px 12px 10px; border: 1px solid var(--rule); border-radius: 8px; background: var(--card) }
.folder[data-priority=high] { border-color: var(--unread) }
.folder[data-priority=urgent] { border-color: var(--unread); box-shadow: 0 0 0 1.5px var(--unread) }

header { display: flex; align-items: center; gap: 2px; margin: 0 -4px 6px 0 }
h3 { flex: 1; font-size: 1.05rem; line-height: 1.1 }
h3 button { font: inherit; text-align: start }
h3 button:hover { text-decoration: underline }
header button.ghost:disabled { display: none }

.counts, .outlook { display: flex; align-items: center; gap: 0 4px; font-size: 0.79rem }
.counts { justify-content: space-between; flex-wrap: wrap }
.outlook { color: var(--muted-foreground) }
.outlook.complete { color: var(--primary-text); font-weight: 600 }

.level {
  margin-left: auto;
  padding: 0 6px;
  border-radius: 3px;
  background: var(--unread);
  color: var(--paper);
  font-size: 0.72rem;
  font-weight: 600;
}

@media (max-width: 640px) {
  .wall { grid-template-columns: repeat(2, minmax(0, 1fr)); gap: 8px }
  .folder { padding: 8px }
  h3 { font-size: 0.95rem }
}
