.coach {
  display: flex;
  flex-direction: column;
  gap: 10px;
  padding: 14px 18px;
  outline: none;
}

p { margin: 0 }

hgroup p {
  color: var(--soft);
  font-size: 12px;
}

h2 { display: flex; align-items: center; gap: 8px; margin: 0; font: 600 30px / 1.15 var(--font-heading) }
dl { display: flex; flex-wrap: wrap; gap: 6px 26px; margin: 0 }
dl div { display: block }
dt { color: var(--soft); font-size: 12px }
dd { margin: 0; font-size: 16px; font-weight: 600; font-variant-numeric: tabular-nums }

footer { display: flex; align-items: center; gap: 10px; margin-top: auto }
footer button { flex: none }
.far { justify-content: end }
.hint { color: var(--late); font-size: 12px; line-height: 1.3 }
.calls { margin: 0; padding: 0; color: var(--soft); list-style: none }
.calls li:first-child { color: var(--clash) }
