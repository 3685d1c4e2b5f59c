@import "stet/look";

@palette { color: #b93a26; gray: warm }

:root {
  --font-size: 16px;
  --font-heading: "Iowan Old Style", "Palatino Linotype", Palatino, Georgia, "Liberation Serif", serif;
  --radius: 10px;
  --faded: light-dark(#66543f, #b9a992);
  --rule: light-dark(#5a3c1c30, #f4ead226);
}

body {
  min-height: 100dvh;
  background: radial-gradient(circle at 35% 40%, light-dark(#f6ecd9, #3a2d25), light-dark(#e4d1b0, #1c1613));
}

/* The corners of the sheet's picture stick out as it turns, and mustn't make the page scroll. The
   wall's frame is 240 pixels across when its picture is 15.5rem, so the panel gives way first. */
main {
  --least-wall: 15.5rem;
  --around-wall: 22.5rem; /* The height of the header and the controls, and a line to spare. */
  display: grid;
  grid-template:
    "stage ." 1fr
    "stage header" auto
    "stage panel" auto
    "stage ." 1fr / minmax(min(var(--least-wall), 100dvh - 2rem), calc(100dvh - 2rem)) minmax(17rem, 23rem);
  gap: 0 clamp(1.5rem, 4vw, 4rem);
  justify-content: center;
  min-height: 100dvh;
  padding: 1rem 1.5rem;
  overflow: clip;
}

main > header { grid-area: header; display: flex; align-items: center; min-height: 2.5rem }
.stage { grid-area: stage; align-self: center }
.panel { grid-area: panel; display: grid; gap: 0.75rem; align-content: start }

h1 { margin: 0 auto 0 0; font-size: 1rem; letter-spacing: 0.16em; text-transform: uppercase; color: var(--primary-text) }
.panel h2 { margin: 0; font: 600 2.6rem/1.1 var(--font-heading) }
.buttons button:not(.primary, :hover, [aria-pressed="true"]) { background: light-dark(#fff9, #fff2) }
header button[aria-pressed="true"] { color: var(--primary-text); background: light-dark(#fffa, #fff2) }
hgroup p { margin: 0; color: var(--faded) }

/* In a short window the panel scrolls, and the wall stays in view. */
@media (orientation: landscape) and (max-height: 680px) and (min-width: 560px) {
  main > div.stage { position: sticky; top: 1rem; align-self: start }
  .panel h2 { font-size: 1.5rem }
}

/* In a small window, everything but the wall is packed closer. controls.css has the same query. */
@media (max-width: 720px) and (max-height: 720px), (max-height: 400px) {
  main { --around-wall: 16.5rem; column-gap: 0.5rem; padding-inline: 0.5rem }
  .panel { gap: 0.375rem }
  .panel hgroup { display: flex; align-items: baseline; justify-content: space-between; gap: 0.75rem }
  .panel h2 { font-size: 1.5rem }
}

/* Above the panel, the wall leaves room for the buttons, if it can still be its least size. */
@media (orientation: portrait), (width < 560px) {
  main {
    grid-template: "header" auto "stage" auto "panel" 1fr / minmax(0, max(22rem, 58dvh));
    gap: 0.25rem;
    padding: 0.5rem 0.5rem 2rem;
  }

  .stage {
    width: min(100%, 100dvh - 3.75rem, max(var(--least-wall), 100dvh - var(--around-wall)));
    justify-self: center;
  }

  main > header, .panel { padding-inline: 0.5rem }
  .panel hgroup { display: flex; align-items: baseline; justify-content: space-between; gap: 0.75rem }
  .panel h2 { font-size: 1.5rem }
}

@media (prefers-reduced-motion: reduce) {
  *, ::after { animation: none !important }
}
