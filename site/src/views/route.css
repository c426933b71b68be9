.route { display: flex; gap: 1rem; align-items: center; padding: 0.6rem 1rem; white-space: nowrap; font-variant-numeric: tabular-nums }
.dots { flex: 1; display: flex; justify-content: space-between; background: linear-gradient(var(--border), var(--border)) center / 100% 2px no-repeat }
.dots span { width: 10px; height: 10px; border-radius: 50%; background: var(--accent) }
.dots .current { background: var(--sign-yellow); outline: 2px solid var(--foreground); outline-offset: 1px }
.dots .right { background: var(--success) }
.dots .missed { background: var(--destructive); border-radius: 1px; rotate: 45deg }
.score { color: var(--muted-foreground) }

.notice { display: grid; grid-template-columns: auto 1fr; gap: 0.6rem; align-items: center; padding: 0.55rem 1rem; color: #201a00; background: var(--sign-yellow) }
.notice p { margin: 0 }
.waiting { display: block; font-size: 0.875rem; font-weight: 600 }
