.key { display: flex; flex-wrap: wrap; gap: 2px 14px; margin-bottom: 10px; font-size: 0.85rem; overflow-wrap: anywhere }
.key span::before { content: ""; display: inline-block; width: 10px; height: 10px; margin-right: 5px; background: var(--tone); outline: 1px solid var(--rule) }
.key [data-tone=expected]::before { border-radius: 50%; outline: 0; scale: 0.45 }

.picture { position: relative; margin-bottom: 6px }
.tiles { display: block; width: 100%; overflow: visible }
.tiles.pointing { cursor: pointer }
.tiles path { fill: none; stroke: var(--tone); stroke-width: 0.82; stroke-linecap: square }
.tiles [data-tone=expected] { stroke-width: 0.34; stroke-linecap: round }
.tiles [data-tone=hit] { stroke-width: 1.1; filter: drop-shadow(0 0 0.08px #000) }
.tiles .cursor { stroke: var(--foreground); stroke-width: 1.2; opacity: 0.45 }

.caption { position: absolute; top: 100%; inset-inline: 0; display: grid; padding-top: 6px; background: var(--card); font-size: 0.79rem; white-space: nowrap; pointer-events: none }
.caption b { overflow: hidden; text-overflow: ellipsis }
