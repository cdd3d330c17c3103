/* Its height is fixed, so that no button moves when a magnet is added or a line appears. */
.tallies { display: grid; flex: none; align-content: space-between; height: 9.6rem; line-height: 1.15; margin: 0; padding: 0; list-style: none; }
.tallies:has(small + small) { line-height: 1.05; }
li { display: grid; grid-template-columns: 4.4rem 1fr 4.2rem; align-items: center; gap: 0 0.4rem; }
b { grid-column: 3; color: var(--foreground); font-weight: 400; font-variant-numeric: tabular-nums; text-align: end; }
small { grid-column: 1 / -1; color: var(--muted-foreground); font-size: 0.72rem; font-variant-numeric: tabular-nums; }
.bar { height: 0.45rem; overflow: hidden; border-radius: 1rem; background: #ffffff12; }
.bar i { display: block; height: 100%; background: currentColor; transition: width 150ms linear; }
.total { margin-top: 0.2rem; padding-top: 0.35rem; border-top: 1px solid #ffffff30; }
