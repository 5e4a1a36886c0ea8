@import "stet/look";

@palette { color: #2a4a9c; gray: warm }

:root {
  --font-size: 15px;
  --font-heading: "Iowan Old Style", "Palatino Linotype", Palatino, Georgia, serif;
  --ahead: light-dark(#2a4a9c, #8fabf2);
  --behind: light-dark(#b8501c, #f0a070);
  --gold: light-dark(#8a6100, #f0c75e);
  --gold-wash: light-dark(#fdf5dd, #2e2714);
}

h1, h2, h3, p, li { overflow-wrap: anywhere }
h1 { font-size: clamp(1.5rem, 4vw, 2rem) }
h2 { font-size: 1.2rem }
.card.stack { gap: .8rem }
.list > li { align-items: center; gap: .6rem }
.lead { font-size: 1.1rem; color: var(--muted-foreground); max-width: 46rem }

.with-aside, .welcome { display: grid; gap: 1.5rem; grid-template-columns: minmax(0, 1fr); align-items: start }
.slogan { font: 600 clamp(1.8rem, 5vw, 3rem) / 1.15 var(--font-heading) }

@media (min-width: 56rem) {
  .with-aside { grid-template-columns: minmax(0, 1fr) 20rem }
  .welcome { grid-template-columns: 1fr 24rem; gap: 4rem; align-items: center; min-height: 70dvh }
}

.place {
  display: grid;
  place-items: center;
  flex: none;
  width: 1.75rem;
  height: 1.75rem;
  border-radius: 50%;
  background: var(--ahead);
  color: var(--card);
  font-size: .875rem;
  font-weight: 700;
}

.own-name { max-width: 12rem; overflow: hidden; text-overflow: ellipsis }

.sign-in { width: 100%; max-width: 24rem; margin-inline: auto }
.signed-out { visibility: hidden }
.sign-in-again { width: 26rem; border: 0; background: none; box-shadow: none }
.sign-in-again[open] { display: grid; gap: 1rem }
.sign-in-again > .row { order: -1 }
.sign-in-again::backdrop { background: var(--background) }
fieldset[name=code] { display: contents }
