@import "stet/look";

@palette { color: #b93a26; gray: warm }

:root {
  --font-size: 16px;
  --font-heading: "Iowan Old Style", "Palatino Linotype", Palatino, Georgia, "Liberation Serif", serif;
  --radius: 10px;
  --faded: light-dark(#66543f, #b9a992);
  --rule: light-dark(#5a3c1c30, #f4ead226);
}

body {
  min-height: 100dvh;
  background: radial-gradient(circle at 35% 40%, light-dark(#f6ecd9, #3a2d25), light-dark(#e4d1b0, #1c1613));
}

/* Whatever depends on the window's size is in this file. The sheets in src/ only add looks. */

/* The corners of the sheet's picture stick out as it turns, and mustn't make the page scroll. The
   wall's frame is 240 pixels across when its picture is 15.5rem, so the panel gives way first. */
main {
  --least-wall: 15.5rem;
  display: grid;
  grid-template:
    "stage ." 1fr
    "stage header" auto
    "stage panel" auto
    "stage ." 1fr / minmax(min(var(--least-wall), 100dvh - 2rem), calc(100dvh - 2rem)) minmax(17rem, 23rem);
  gap: 0 clamp(1.5rem, 4vw, 4rem);
  justify-content: center;
  min-height: 100dvh;
  padding: 1rem 1.5rem;
  overflow: clip;
}

.stage { grid-area: stage; align-self: center }
h1 { margin: 0 auto 0 0; font-size: 1rem; letter-spacing: 0.16em; text-transform: uppercase; color: var(--primary-text) }
header button[aria-pressed="true"] { color: var(--primary-text); background: light-dark(#fffa, #fff2) }

/* These are the parts that have to show with the wall, from the header down to the play buttons.
   --around-wall is their height when they're stacked with it, and a line to spare. So if you make
   one of them taller, raise it too, here and in the query that packs them. */
main { --around-wall: 22.5rem }
main > header { grid-area: header; display: flex; align-items: center; min-height: 2.5rem }
.panel { grid-area: panel; align-content: start }
.panel, .controls { display: grid; gap: 0.75rem }
.panel h2 { margin: 0; font: 600 2.6rem/1.1 var(--font-heading) }
hgroup p { margin: 0; color: var(--faded) }
.tally { display: grid; grid-template-columns: repeat(3, 1fr); margin: 0; padding-block: 0.6rem; border-block: 1px solid var(--rule) }
.tally div { display: flex; flex-direction: column-reverse }
.tally dt { font-size: 0.8rem; color: var(--faded) }
.tally dd { margin: 0; font: 600 1.7rem/1.15 var(--font-heading); font-variant-numeric: lining-nums tabular-nums }
.report { margin: 0; min-height: 3lh } /* It keeps its height, so that the buttons never move from under a finger. */
.buttons { display: flex; gap: 0.5rem } /* The verdict has a row of these too. */
.buttons button { height: 3.25rem }
.buttons button:not(.primary, :hover, [aria-pressed="true"]) { background: light-dark(#fff9, #fff2) }
.main { font-size: 1.2rem }

/* In a small window, they're packed closer. */
@media (max-width: 720px) and (max-height: 720px), (max-height: 400px) {
  main { --around-wall: 16.5rem; column-gap: 0.5rem; padding-inline: 0.5rem }
  .panel, .controls { gap: 0.375rem }
  .tally { display: flex; justify-content: space-between; padding-block: 0.2rem }
  .tally div { flex-direction: row; align-items: baseline; gap: 0.4rem }
  .tally dd { font-size: 1.2rem }
  .report { font-size: 0.875rem; line-height: 1.3 }
  .main { gap: 0.25rem; font-size: 1.1rem }
}

/* The wall's name is only large in a window that's both wide and tall. */
@media (orientation: portrait), (max-width: 720px), (max-height: 680px) {
  .panel h2 { font-size: 1.5rem }
}

/* With less room still, its pattern shares that line. */
@media (orientation: portrait), (max-width: 720px), (max-height: 400px) {
  .panel hgroup { display: flex; align-items: baseline; justify-content: space-between; gap: 0.75rem }
}

/* Beside the panel in a short window, the wall stays in view while the panel scrolls. */
@media (orientation: landscape) and (min-width: 560px) and (max-height: 680px) {
  main > div.stage { position: sticky; top: 1rem; align-self: start }
}

/* Above the panel, the wall leaves room for the buttons, if it can still be its least size. */
@media (orientation: portrait), (width < 560px) {
  main {
    grid-template: "header" auto "stage" auto "panel" 1fr / minmax(0, max(22rem, 58dvh));
    gap: 0.25rem;
    padding: 0.5rem 0.5rem 2rem;
  }

  .stage {
    width: min(100%, 100dvh - 3.75rem, max(var(--least-wall), 100dvh - var(--around-wall)));
    justify-self: center;
  }

  main > header, .panel { padding-inline: 0.5rem }
}

@media (prefers-reduced-motion: reduce) {
  *, ::after { animation: none !important }
}
