.run-switches { display: grid; grid-template-columns: repeat(auto-fill, minmax(150px, 1fr)); gap: 2px; margin: 0; padding: 0; list-style: none }
li { margin: 0 }
label { display: flex; align-items: center; gap: 9px; padding: 5px 8px; border-radius: var(--radius); line-height: 1.25; cursor: pointer }
label:hover { background: var(--muted) }
input { flex: none; margin: 0 }
b { display: block; font-weight: 600 }
small { overflow-wrap: anywhere }
.trouble { color: var(--alarm); font-weight: 600 }
.grades { display: flex; gap: 14px; margin: 8px 8px 0; padding: 0; list-style: none; font-size: 12px }
