.differences { margin: 0; padding: 0 }
.differences :global(td) { height: auto; padding-block: 0.35rem }
.differences :global(tr:has(.setting) td) { border-top: 2px solid var(--brass) }

.heading { color: var(--muted-foreground) }
.entry { padding: 0.15rem 0.4rem; border-radius: 4px; font-family: var(--font-mono) }
.chosen { background: var(--brass); color: #1d1408; font-weight: 700 }
.setting { color: var(--brass); font-weight: 700 }
.inexact { color: #ff9a85 }
