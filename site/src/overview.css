.overview { display: grid; gap: 12px; align-content: space-between }
.lede { display: flex; align-items: center; gap: 18px; min-height: 6rem }

.share {
  min-width: 1.9em;
  color: var(--searchable);
  font: 700 5rem/1 var(--font-heading);
  font-variant-numeric: lining-nums tabular-nums;
  letter-spacing: -0.03em;
}

h2 { font-size: 1.5rem; font-weight: 600; line-height: 1.15 }
.caveat { margin-top: 6px; color: var(--muted-foreground); line-height: 1.35; min-height: 2.7em }

.bands { display: flex; gap: 1px; height: 22px }
.bands span { flex-basis: 0; min-width: 2px; background: var(--tone); transition: flex-grow 0.2s linear }

.bands [data-tone=expected],
.legend [data-tone=expected] dt::before {
  background: radial-gradient(var(--tone) 1.2px, transparent 1.6px) 0 0 / 5.5px 5.5px;
}

.legend { display: flex; flex-wrap: wrap; justify-content: space-between; gap: 6px 4px }
.legend dt { color: var(--muted-foreground); font-size: 0.78rem; white-space: nowrap }
.legend dd { padding-left: 15px; font-weight: 600 }

.legend dt::before {
  content: "";
  display: inline-block;
  width: 11px;
  height: 11px;
  margin-right: 4px;
  border-radius: 2px;
  background: var(--tone);
  vertical-align: -1px;
}

@media (max-width: 1400px) {
  .share { font-size: 4.2rem }
  h2 { font-size: 1.3rem }
  .legend dt { font-size: 0.72rem }
}

@media (max-width: 640px) {
  .share { font-size: 3.4rem }
  h2 { font-size: 1.2rem }
  .legend { display: grid; grid-template-columns: repeat(4, 1fr) }
}
