.folder-sheet { display: flex; flex-direction: column; gap: 12px; width: min(34rem, 100vw); max-width: none }
header { display: flex; align-items: start; justify-content: space-between; gap: 12px }
.files { flex: 1; min-height: 0 }

.file { display: flex; flex: 1; align-items: center; gap: 7px; min-width: 0 }
.file::before { content: ""; flex: none; width: 10px; height: 10px; background: var(--tone) }
.name { overflow: hidden; text-overflow: ellipsis }
.file small { white-space: nowrap; margin-left: auto; color: var(--muted-foreground) }
