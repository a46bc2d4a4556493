.loop-bar { display: grid; gap: 0.1rem; margin-top: -0.45rem; font-size: 0.85rem }
.settings { display: flex; flex-wrap: wrap; align-items: center; gap: 0.25rem 0.4rem }
label { margin-inline-start: auto; font-size: inherit; font-weight: normal }
