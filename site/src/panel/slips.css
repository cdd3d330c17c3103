/* It's one column when it's narrow, and two when it's wide. style.css says where it goes. */
.slips { display: flex; flex-wrap: wrap; align-items: end; gap: 0.4rem; box-sizing: border-box; padding: 0.5rem 0.3rem; border: 1px solid #ffffff40; border-radius: 10px; background: #0d1122; font-size: 0.82rem; font-variant-numeric: tabular-nums; line-height: 1.25; }
[role=radiogroup] { flex: 3 1 7rem; }
#slips-title { margin: 0 0.3rem 0.3rem; color: var(--muted-foreground); }
label { position: relative; display: flex; align-items: center; gap: 0.25rem; margin: 0; padding: 0.1rem 0.3rem 0.55rem; border-radius: 5px; font: inherit; white-space: nowrap; cursor: pointer; }
label:has(:checked) { background: #ffffff1c; }
input { width: 0.8rem; height: 0.8rem; margin: 0; }
b { margin-left: auto; font-weight: 400; }
.bar { position: absolute; inset: auto 0.3rem 0.15rem; height: 0.35rem; overflow: hidden; border-radius: 1rem; background: #ffffff12; }
.bar i { display: block; height: 100%; background: #9aa6cf; }
ul { flex: 1 1 6.5rem; margin: 0 0.3rem; padding: 0; list-style: none; }
li { display: flex; margin: 0; white-space: nowrap; }
