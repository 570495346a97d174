main { display: grid; grid-template-columns: minmax(0, 1fr); gap: 18px; padding-top: 14px }
.summary { display: grid; grid-template-columns: minmax(0, 8fr) minmax(0, 5fr); gap: 12px 28px }

@media (max-width: 800px) {
  .summary { grid-template-columns: minmax(0, 1fr) }
}
