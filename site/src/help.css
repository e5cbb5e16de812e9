.help { width: min(820px, 94vw); max-width: none; background: var(--panel) }
h2 { font: 600 26px var(--font-heading); outline: none }
b { color: var(--late) }
li + li { margin-top: 6px }
