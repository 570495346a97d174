.pipeline { grid-area: pipeline }
.pipeline > header { display: flex; flex-wrap: wrap; align-items: center; gap: 4px 12px; margin-bottom: 8px }
h2 { font: 700 1.15rem var(--font-heading) }
.finish { margin-right: auto; color: var(--muted-foreground) }

.stages { display: grid; grid-template-columns: repeat(4, minmax(0, 1fr)); gap: 12px }
.stage { display: flex; flex-direction: column; padding: 4px 0 0; border-top: 4px solid var(--tone) }
.stage > header { display: flex; align-items: center; gap: 4px }
.badge { padding-inline: 4px; font-size: 0.72rem }
.stage > header button { margin-left: auto }
h3 { font-size: 1rem; white-space: nowrap }

.stage :global(.team) { flex: 1; min-height: 43px; margin: 2px 0; padding: 0; gap: 3px; align-content: start }
.stage :global(.team li) { position: relative; padding: 0; border: 0; border-radius: 50%; background: none }

/* A row's handle lies unseen over its badge, so the keys and a tap still pick the worker up. */
.stage :global(.team li > button) { position: absolute; inset: 0; width: auto; height: auto; min-width: 0; min-height: 0; margin: 0; border-radius: 50%; background: none; color: transparent }

.worker {
  display: grid;
  place-items: center;
  width: 40px;
  height: 40px;
  border: 2px solid var(--tone);
  border-radius: 50%;
  background: color-mix(in srgb, var(--tone) 24%, var(--card));
  font-size: 0.74rem;
  font-weight: 700;
}

.worker.idle { border-style: dashed; background: none; color: var(--muted-foreground); font-weight: 400 }

.work { font-size: 0.82rem }
.current { overflow: hidden; color: var(--muted-foreground); font-size: 0.78rem; text-overflow: ellipsis; white-space: nowrap }

@media (max-width: 640px) {
  .stages { grid-template-columns: repeat(2, minmax(0, 1fr)) }
}
