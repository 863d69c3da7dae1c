@import "stet/look";

@palette { color: #e8b64c; gray: neutral }

/* Colored light needs a dark room, so the page is dark whatever the device prefers. */
:root {
  --night: #0e0c11;
  --stone: #19161d;
  --edge: #332d3a;
  --ink: #ece4d6;
  --faint: #a79eab;
  --gilt: #e8b64c;
  --font-heading: "Iowan Old Style", "Palatino Linotype", Palatino, Georgia, "Liberation Serif", serif;
  background: var(--night);
}

body { background: var(--night); color: var(--ink) }
h1, h2, h3 { font-weight: 500; letter-spacing: 0 }
h1 { font-size: 1.6rem; color: var(--gilt); white-space: nowrap }
h2 { font-size: 1.45rem }
h3 { font-size: 1.15rem }

.page { max-width: 96rem; margin: auto; padding: 0 1.5rem 1rem }

.masthead { display: flex; align-items: center; gap: 0 1.5rem; min-height: 4rem }
.masthead nav { display: flex; gap: 0.25rem; margin-inline: auto }

.masthead nav button {
  padding: 0.35rem 0.8rem;
  border-radius: 0.5rem;
  color: var(--faint);
  font: 1rem/1.2 var(--font-heading);
  text-align: center;
  white-space: nowrap;
}

.masthead nav button:hover { color: var(--ink) }
.masthead nav button[aria-current="true"] { background: #272230; color: var(--ink) }

/* The middle column is as wide as the picture can be without running off the bottom. */
main {
  display: grid;
  grid-template:
    "case nave sorting" auto
    "lantern nave sorting" 1fr
    / minmax(17rem, 21rem) minmax(0, max(26rem, (100dvh - 8.25rem) * 5 / 6)) minmax(19rem, 23rem);
  justify-content: center;
  align-items: start;
  gap: 1rem 1.5rem;
}

main > section { display: grid; gap: 0.6rem; min-width: 0 }
.case { grid-area: case }
.nave { grid-area: nave }
.story { color: var(--faint); font: italic 1.02rem/1.35 var(--font-heading) }

#scene { display: block; width: 100%; height: auto; border-radius: 0.75rem }
