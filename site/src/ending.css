.ending { margin-bottom: 12px; padding: 16px 20px; border: 2px solid var(--unread); border-radius: 8px; background: var(--card) }
header { display: flex; flex-wrap: wrap; align-items: center; justify-content: space-between; gap: 10px 20px }
h2 { font-size: 1.35rem }
p, li { color: var(--muted-foreground) }
ul { display: grid; gap: 5px; margin: 12px 0 0; padding: 12px 0 0; border-top: 1px solid var(--rule); list-style: none }
.met { margin-top: 6px; font-weight: 600 }
b { color: var(--foreground) }
q { padding: 0 3px; background: var(--highlighter); color: #24211d; font: 1.05rem var(--font-heading) }
