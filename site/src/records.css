.records { grid-area: records }
.records :global(table) { --background: var(--paper); --card: var(--paper) }
.records :global([role=tablist]) { border-color: var(--rule) }
.records :global([role=tabpanel]) { margin: 0; padding: 10px 0 0 }

/* Each tab begins with a sentence on what it shows. */
.records :global(.about) { display: flex; align-items: center; justify-content: space-between; gap: 16px; margin-bottom: 10px; color: var(--muted-foreground) }
.records :global(.about button) { flex: none }
