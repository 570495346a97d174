main {
  display: grid;
  grid-template:
    "summary search" auto
    "standings search" auto
    "pipeline search" auto
    "records search" 1fr
    / minmax(0, 1fr) clamp(300px, 26vw, 372px);
  gap: 16px 28px;
  padding-top: 14px;
}

.summary { grid-area: summary; display: grid; grid-template-columns: minmax(0, 8fr) minmax(0, 5fr); gap: 12px 24px }

@media (max-width: 1180px) {
  main { grid-template: "summary" "standings" "pipeline" "search" "records" / minmax(0, 1fr) }
}

@media (max-width: 800px) {
  .summary { grid-template-columns: minmax(0, 1fr) }
}
