.document { width: min(36rem, 100vw - 24px); max-width: none }
.document > * + * { margin-top: 14px }
header { display: flex; align-items: start; justify-content: space-between; gap: 12px }
h2 { overflow-wrap: anywhere }

.route { display: flex; gap: 6px; padding: 0; list-style: none }
.route li { flex: 1; margin: 0; padding-top: 4px; border-top: 4px solid var(--tone); font-weight: 600 }
.route small { margin-left: 6px; color: var(--muted-foreground); font-weight: 400 }

.transcript { padding: 18px 20px; border: 1px solid var(--rule); background: var(--paper); font: 1.15rem/1.45 var(--font-heading) }
.original { margin-top: 12px; padding-top: 10px; border-top: 1px solid var(--rule); color: var(--muted-foreground) }
.original small { display: block; font: 0.78rem var(--font-sans) }

.redacted::before {
  content: "";
  display: block;
  height: 50px;
  margin-bottom: 12px;
  --bar: linear-gradient(var(--unread) 0 0) no-repeat;
  background: var(--bar) 0 0 / 96% 12px, var(--bar) 0 19px / 100% 12px, var(--bar) 0 38px / 58% 12px;
}

.retry, .skipping { display: flex; align-items: center; justify-content: space-between; gap: 12px }

.locations { margin-top: 4px; padding: 0; list-style: none }
.locations li { display: flex; align-items: baseline; justify-content: space-between; gap: 12px; padding: 6px 0; border-top: 1px solid var(--rule) }
.inherited { margin-top: 4px; color: var(--muted-foreground) }
button.link { font-weight: 600; text-align: start }
