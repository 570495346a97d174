.masthead {
  position: sticky;
  top: 0;
  z-index: 5;
  display: flex;
  flex-wrap: wrap;
  align-items: center;
  gap: 8px 12px;
  padding: 12px 0;
  background: var(--paper);
  border-bottom: 3px double var(--unread);
}

hgroup { display: flex; flex: 1 1 20rem; flex-wrap: wrap; align-items: baseline; gap: 0 14px }
h1 { font-size: 1.6rem; letter-spacing: -0.01em }
hgroup p { color: var(--muted-foreground) }

.clock-controls { display: flex; align-items: center; gap: 8px }
.play { min-width: 5.5rem }
.clock { margin-right: 6px; font-weight: 600; white-space: nowrap }

.clock::before {
  content: "";
  display: inline-block;
  width: 8px;
  height: 8px;
  margin-right: 7px;
  border-radius: 50%;
  background: var(--expected);
}

.clock.running::before { background: var(--searchable) }

@media (max-width: 1180px) {
  .masthead { position: static }
}

@media (max-width: 640px) {
  .clock-controls { flex-wrap: wrap; gap: 6px }
}
