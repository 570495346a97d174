.growth { width: 100%; max-width: 460px; align-self: center; font-size: 11.5px }
.grid { stroke: var(--rule) }
.tick { fill: var(--muted-foreground); font-size: 10.5px }
.searchable { fill: var(--searchable) }
.known { fill: var(--unread) }
polyline.expected { fill: none; stroke: var(--muted-foreground); stroke-width: 1.6; stroke-dasharray: 0.1 3.6; stroke-linecap: round }
text.expected { fill: var(--muted-foreground) }
text:not(.tick) { font-weight: 600; stroke: var(--paper); stroke-width: 4; paint-order: stroke }
