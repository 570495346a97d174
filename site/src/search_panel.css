.search-panel { grid-area: search; display: flex; flex-direction: column; gap: 10px; align-self: start }
.search-panel > * { flex: none }
.search-panel > .input { min-height: 42px; background: var(--card); font-size: 1.05rem }

.results { outline: 0; display: grid; grid-template-columns: minmax(0, 1fr); gap: 10px; margin-top: 4px }
.actions { display: flex; flex-wrap: wrap; gap: 6px }
.promote { display: flex; align-items: start; gap: 10px }
.promote button { flex: none }
.price { font-size: 0.82rem; line-height: 1.35 }
.hits { margin: 0; padding: 0; list-style: none }
.hits li { position: relative; padding: 9px 0; border-top: 1px solid var(--rule) }
.hits small { margin-left: 8px; color: var(--muted-foreground) }
.hits p { margin-top: 2px; font: 1.02rem/1.3 var(--font-heading) }

/* Above the folders, a long list of hits would push them out of reach. */
@media (max-width: 1180px) {
  .hits { max-height: 20rem; overflow-y: auto }
}

@media (min-width: 1181px) {
  .search-panel { position: sticky; top: 72px; max-height: calc(100dvh - 76px); margin: -4px; padding: 4px; overflow-y: auto }
}
