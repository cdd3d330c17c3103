/* It follows its switch in the panel, but is shown beside the square, where style.css leaves room. */
.slips { position: fixed; z-index: 1; top: 0.5rem; right: 0.5rem; display: grid; gap: 0.4rem; box-sizing: border-box; width: calc(var(--chart-room) - 1rem); padding: 0.5rem 0.3rem; border: 1px solid #ffffff40; border-radius: 10px; background: #0d1122; font-size: 0.82rem; font-variant-numeric: tabular-nums; line-height: 1.25; }
#slips-title { margin: 0 0.3rem 0.3rem; color: var(--muted-foreground); }
label { display: flex; flex-wrap: wrap; align-items: center; gap: 0.15rem 0.3rem; margin: 0; padding: 0.25rem 0.3rem; border-radius: 5px; font: inherit; white-space: nowrap; cursor: pointer; }
label:has(:checked) { background: #ffffff1c; }
input { width: 0.8rem; height: 0.8rem; margin: 0; }
b { margin-left: auto; font-weight: 400; }
.bar { flex: 100%; height: 0.45rem; overflow: hidden; border-radius: 1rem; background: #ffffff12; }
.bar i { display: block; height: 100%; background: #9aa6cf; }
ul { margin: 0 0.3rem; padding: 0.4rem 0 0; border-top: 1px solid #ffffff30; list-style: none; }
li { display: flex; margin: 0; white-space: nowrap; }

@media (max-width: 720px) and (orientation: portrait) {
  .slips { position: static; width: auto; }
}
