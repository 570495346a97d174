.standings { grid-area: standings; display: flex; flex-wrap: wrap; align-items: center; gap: 6px 16px }
h2 { font-size: 1.15rem }
ul { flex: 1 1 44rem; display: grid; grid-template-columns: repeat(auto-fit, minmax(8.5rem, 1fr)); gap: 8px; margin: 0; padding: 0; list-style: none }
li { margin: 0; padding: 5px 10px 7px; border: 1px solid var(--rule); border-radius: 8px; background: var(--card) }
li .standing { display: flex; width: fit-content; margin-top: 2px }
.due { color: var(--muted-foreground); white-space: nowrap }
