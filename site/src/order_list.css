.entry { display: flex; flex: 1; align-items: center; gap: .5rem; min-width: 0 }
.who { display: grid; flex: 1; line-height: 1.25; overflow-wrap: anywhere }
[aria-pressed=true] { background: var(--primary); color: var(--primary-foreground) }
