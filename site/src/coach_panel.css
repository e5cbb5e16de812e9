.coach {
  gap: 10px;
  padding: 14px 18px;
  outline: none;
}

p { margin: 0 }

hgroup p {
  color: var(--soft);
  font-size: 12px;
}

h2 { display: flex; align-items: center; gap: 8px; margin: 0; font: 600 30px / 1.15 var(--font-heading) }
dl { display: flex; flex-wrap: wrap; gap: 6px min(26px, 3.5vw); margin: 0 }
dl div { display: block }
dt { color: var(--soft); font-size: 12px }
dd { margin: 0; font-size: 16px; font-weight: 600; font-variant-numeric: tabular-nums }

footer { display: flex; flex-wrap: wrap; align-items: center; gap: 10px; margin-top: auto }
footer button { flex: none }
.far { justify-content: end }
.hint { flex: 1; color: var(--late); font-size: 12px; line-height: 1.3 }
.steps { margin: 0; padding-left: 20px; color: var(--soft); font-size: 13px }
.steps li { margin: 0 }
.calls { margin: 0; padding: 0; color: var(--soft); list-style: none }
.calls li:first-child { color: var(--clash) }

@media (width >= 1000px) and (height >= 900px) {
  .coach { gap: 18px; padding: 22px 20px }
  .coach > p { font-size: 16px }
  h2 { font-size: 38px }
  dd { font-size: 19px }
}
