/* The form is black on white in any theme, and says nothing by color. */
.form {
  --rule: 1px solid #000;
  color-scheme: light;
  background: #fff;
  color: #000;
  font: 12px/1.3 Helvetica, Arial, "Liberation Sans", sans-serif;
  overflow-wrap: anywhere;
  print-color-adjust: exact;
}
.form > * + * { margin-top: 8px }
h2, h3, p, ul, dl, dd { margin: 0; padding: 0; color: inherit; font-family: inherit }
ul { list-style: none }
h3, dt { color: inherit; font-size: 9.5px; font-weight: 700; letter-spacing: .07em; text-transform: uppercase }

header { display: flex; justify-content: space-between; align-items: end; gap: 12px; padding-bottom: 6px; border-bottom: 4px solid #000 }
h2 { font-size: 30px; font-weight: 900; line-height: 1; letter-spacing: -.01em; text-transform: uppercase }
header p { flex: none; text-align: right }
header p::first-line { font-weight: 700 }

.facts { display: flex; flex-wrap: wrap; gap: 0; border-top: var(--rule); border-left: var(--rule) }
.facts > div { flex: 1 1 auto; padding: 3px 7px 4px; border-right: var(--rule); border-bottom: var(--rule) }
.facts > .closed-runs { flex: 6 1 190px }
.facts dd { min-height: 1.3em; font-size: 13px }

.unswept { display: flex; flex-wrap: wrap; align-items: baseline; gap: 2px 12px; padding: 6px 8px; border: 2px solid #000 }
.unswept h3 { font-size: 13px }
.unswept.has-runs { display: block; padding: 0; border-width: 5px }
.has-runs h3 { padding: 3px 8px 7px; background: #000; color: #fff; font-size: 17px }
.unswept ul { display: grid; grid-template-columns: repeat(auto-fill, minmax(150px, 1fr)); gap: 6px 10px; padding: 8px }
.unswept b { display: block; font-size: 16px }

.stranded, .keep-off, .faults { padding: 6px 8px; border: 2px solid #000; border-left-width: 12px }
.faults h3 { font-size: 12px }
.early-lap { padding: 6px 8px; border: 2px solid #000 }

.roll ul { display: grid; grid-template-columns: repeat(auto-fit, minmax(96px, 1fr)); margin-top: 3px; padding: 1px 0 0 1px }
.roll li { min-height: 38px; margin: -1px 0 0 -1px; padding: 2px 5px; border: var(--rule); font-size: 10.5px }

.form > .slips { display: grid; grid-template-columns: repeat(auto-fill, minmax(194px, 1fr)); margin-top: 16px; padding: 1px 0 0 1px }

@media screen {
  .form { max-width: 800px; margin-inline: auto; padding: clamp(14px, 3.4%, 32px); box-shadow: 0 1px 3px #0003, 0 10px 30px #0002 }
}
