@import "stet/look";

@palette { color: #4a3a9c; gray: warm }

/* The town is in daylight, or at dusk if the device is set to dark. */
:root {
  --font-heading: "Iowan Old Style", "Palatino Linotype", Palatino, Georgia, "Liberation Serif", serif;
  --radius: 10px;

  --paper: light-dark(#f8f0df, #191628);
  --panel: light-dark(#fffcf4, #242038);
  --edge: light-dark(#e4d8bf, #3b3557);
  --tangle: #dc2842;
  --clear: light-dark(#3d3560, #8f86c4);
  --outline: #2b2440;
  --grass: light-dark(#d3e3b2, #2c4048);
  --curb: light-dark(#bccb9a, #22323b);
  --paving: light-dark(#fdf8ec, #a9a5be);
  --zebra: light-dark(#d9ccb0, #e4e1f0);
}

@media (forced-colors: active) {
  :root { --ring: Highlight; }
}

.team-blue { --team: #3a78e0; }
.team-gold { --team: #f0a30f; }
.team-green { --team: #12a088; }

.drawings {
  position: absolute;
  width: 0;
  height: 0;
}

/* A `<use>` of a drawing in art/figures.stet. */
.figure {
  color: var(--team);
  stroke: var(--outline);
  stroke-width: 1.2;
  stroke-linecap: round;
  stroke-linejoin: round;
}

body { background: var(--paper); }

.page {
  display: grid;
  grid-template-rows: auto minmax(0, 1fr);
  gap: 10px;
  height: 100dvh;
  min-height: 640px;
  max-width: 1800px;
  margin: 0 auto;
  padding: 10px 16px 16px;
}

.masthead {
  display: flex;
  align-items: center;
  gap: 6px;
}

.masthead h1 {
  margin: 0 auto 0 0;
  font-size: 1.6rem;
}

.masthead h1 i { font-weight: 400; }

.page > main {
  display: grid;
  grid-template: minmax(0, 1fr) auto / minmax(0, 1fr) 350px;
  gap: 10px;
}

.stage {
  position: relative;
  overflow: hidden;
  border-radius: 16px;
}

.panel {
  padding: 10px 14px 12px;
  border: 1px solid var(--edge);
  border-radius: 16px;
  background: var(--panel);
}

.clipboard {
  display: flex;
  flex-direction: column;
  grid-area: 1 / 2 / 3;
  gap: 10px;
  overflow-y: auto;
}

.hinted {
  outline: 3px solid var(--ring);
  animation: beckon 0.6s 4 alternate;
}

@keyframes beckon {
  to { outline-offset: 3px; }
}

/* On a narrow or a low screen, the parts go in one column, and the page scrolls. */
@media (max-width: 900px), (max-height: 520px) {
  .page {
    grid-template-columns: minmax(0, 1fr);
    gap: 6px;
    height: auto;
    min-height: 0;
    padding: 8px;
  }

  .page > main {
    display: flex;
    flex-direction: column;
    gap: 6px;
  }

  .stage {
    width: 100%;
    max-height: 75dvh;
    aspect-ratio: 21 / 11.4;
  }

  .clipboard { display: contents; }
  .verdict { order: -1; }
  .panel { padding: 8px; }
}

@media (max-width: 680px) {
  .masthead {
    flex-wrap: wrap;
    gap: 2px;
  }

  .masthead h1 {
    width: 100%;
    font-size: 1.3rem;
    text-align: center;
  }

  .masthead h1 + button { flex: 1 1 0; }
}

/* On a phone that's turned sideways, the town and the timeline go side by side. */
@media (max-height: 520px) and (min-width: 600px) {
  .page {
    gap: 2px;
    padding-top: 2px;
  }

  .masthead { flex-wrap: nowrap; }
  .masthead h1 { width: auto; font-size: 1.2rem; }
  .masthead h1 + button { flex: none; }

  .page > main {
    display: grid;
    grid-template: auto 1fr / minmax(0, 4fr) minmax(0, 5fr);
  }

  .verdict { grid-area: 1 / 1; }

  .stage {
    grid-area: 2 / 1;
    min-height: min(23.5vw, 60dvh);
    max-height: none;
    aspect-ratio: auto;
  }

  .deck {
    grid-area: 1 / 2 / 3;
    padding-block: 4px 6px;
  }

  .masthead > button,
  .transport button {
    height: 36px;
    min-height: 0;
  }
}
