@import "stet/look";

@palette { color: #2fb5b0 }

:root {
  --font-size: 14px;
  --font-sans: system-ui, sans-serif;
  --font-heading: "Iowan Old Style", "Palatino Linotype", Georgia, serif;
  --night: #0b1d24;
  --panel: #112a33;
  --line: #24434d;
  --soft: #9db6bc;
  --late: #ffb347;
  --clash: #ff7d92;
  /* A row of the crew list lines up with its lane in the chart. */
  --lane: 40px;
}

/* The look's grays are replaced with the river's blues. */
:root.dark {
  --background: var(--night);
  --card: var(--night);
  --popover: var(--panel);
  --secondary: #21424d;
  --muted: #1b3943;
  --accent: #21424d;
  --muted-foreground: var(--soft);
}

main {
  display: grid;
  grid-template-columns: 480px minmax(0, 1fr);
  grid-template-rows: auto minmax(min-content, 1fr) auto;
  gap: 10px;
  min-height: min(100dvh, 980px);
  max-width: 1500px;
  margin: 0 auto;
  padding: 10px 16px 16px;
}

.masthead {
  grid-column: 1 / -1;
  display: flex;
  flex-wrap: wrap;
  align-items: center;
  gap: 6px 12px;

  h1 { margin: 0 auto 0 0; font-size: 26px; font-weight: 600 }
  em { color: var(--late) }
}

.panel {
  display: flex;
  flex-direction: column;
  overflow: hidden;
  border-radius: 12px;
  background: var(--panel);
}

/* A toolbar takes up any spare height, so the rows and lanes stay level if its neighbor wraps. */
.toolbar {
  display: flex;
  flex: 1;
  flex-wrap: wrap;
  align-items: center;
  gap: 6px 10px;
  min-height: 52px;
  padding: 6px 12px;
}

.scrubber { flex: 1 1 110px }
.legend { display: flex; gap: 10px; margin: 0; font-size: 12px }
#chart { display: block; width: 100%; height: calc(26px + 8 * var(--lane)) }

.stage {
  position: relative;
  min-height: 320px;

  canvas { position: absolute; width: 100%; height: 100%; touch-action: pan-y pinch-zoom }
  .pointing { cursor: pointer }
}

.caption {
  position: absolute;
  inset: auto 0 5px;
  width: fit-content;
  max-width: 96%;
  margin: 0 auto;
  padding: 2px 12px;
  border-radius: 12px;
  background: #0b1d24d9;
  font-size: 12px;
  text-align: center;
  pointer-events: none;
}

/* A forced theme can't recolor a drawing, so each keeps its dark ground, as does the chart's key. */
@media (forced-colors: active) {
  #chart, .legend, .stage svg { forced-color-adjust: none; background: var(--panel) }
  .legend { padding: 2px 8px; border-radius: 8px }
}

/* This makes room for the coach's advice under a long finding, so the replay stays where it is. */
@media (width >= 1000px) and (height < 900px) {
  main .coach:has(.advice) { gap: 6px; padding-block: 10px }
}

@media (width < 1000px) {
  main { grid-template: none / minmax(0, 1fr); padding-inline: 8px }
  main:has(.replay) .crew { order: 1 }
}

@media (width < 600px) {
  .masthead { gap: 6px 2px }
  .masthead h1 { font-size: 24px }
  .masthead nav { order: 1; width: 100% }
  .masthead nav button { flex: 1; padding-inline: 4px }
}

/* A wider river draws a larger boat, which needs the full height to leave the flags a row. */
@media (width < 500px) {
  .stage { min-height: 300px }
}
