@import "stet/look";

/* The blue of the sea at Antalya, on sandy grays. */
@palette { color: #0b6e8a; gray: warm }

:root {
  --radius: 10px;
  --font-russian: "PT Serif", Georgia, "Noto Serif", "Liberation Serif", serif;
}

/* Each department has a hue, from which its three colors are mixed. */
.color-1 { --hue: 235 }
.color-2 { --hue: 150 }
.color-3 { --hue: 65 }
.color-4 { --hue: 305 }
.color-5 { --hue: 190 }
.color-6 { --hue: 350 }
.color-7 { --hue: 110 }
.color-8 { --hue: 272 }
[class*="color-"] {
  --tint: light-dark(oklch(0.94 0.045 var(--hue)), oklch(0.33 0.06 var(--hue)));
  --ink: light-dark(oklch(0.42 0.1 var(--hue)), oklch(0.87 0.08 var(--hue)));
  --mark: oklch(0.68 0.135 var(--hue));
}

/* The frame */
.logo {
  display: inline-grid; flex: none; place-items: center; width: 1.9em; height: 1.9em;
  border-radius: 50% 50% 50% 0.2em; font-weight: 700;
  background: var(--primary); color: var(--primary-foreground);
}
.me { display: flex; align-items: center; gap: 0.5rem; color: inherit; text-decoration: none }
main > header { justify-content: space-between }
@media (48rem <= width < 76rem) { .brand .name, .me .wide-only { display: none } }
@media (48rem < width < 62rem) { .shell nav svg { display: none } }

/* Departments */
.cards { display: grid; gap: 1rem; grid-template-columns: repeat(auto-fill, minmax(min(17rem, 100%), 1fr)) }
.department { border-top: 4px solid var(--mark) }
.figures { display: grid; grid-template-columns: 1fr 1fr; gap: 0.75rem; margin: 0 }
.figures > div { display: grid; align-content: space-between }
.figures dt { color: var(--muted-foreground); font-weight: 400 }
.figures dd { margin: 0; color: var(--ink); font-size: 1.5rem; font-weight: 600 }

/* Russian, and what goes with it */
[lang=ru] { font-family: var(--font-russian) }
:is(a, span, input, dt, td)[lang=ru] { font-size: 1.125rem }
.sound { color: var(--muted-foreground); font-style: italic }
.tinted { background: var(--tint); color: var(--ink) }
.headline { --gap: 0.35rem; min-width: 0; overflow-wrap: anywhere }
.headline h1 { font-size: 2.25rem; font-weight: 400; letter-spacing: 0 }
.headline .meaning { font-size: 1.125rem }

.phrase { flex: 1 1 12rem; min-width: 0; overflow-wrap: anywhere }
.phrase a { color: inherit; text-decoration: none }
.phrase a:hover { color: var(--primary-text) }
.phrase small { display: block; color: var(--muted-foreground) }
mark { padding: 0; border-radius: 0; background: none; color: var(--ink); font-weight: 700; box-shadow: 0 2px var(--mark) }
.words, .phrases, .consequences, .overview ol { list-style: none; margin: 0; padding: 0 }
.words { display: flex; flex-wrap: wrap; gap: 0.35rem }
.words li { margin: 0; padding: 0.1rem 0.6rem; border-radius: 6px; font-size: 1.0625rem }
.words.outlined li { background: var(--card); border: 1px solid var(--border) }
.phrases > li {
  display: flex; flex-wrap: wrap; align-items: center; gap: 0.25rem 0.75rem;
  margin: 0; padding-block: 0.55rem; border-top: 1px solid var(--border);
}
.phrases > li:last-child { padding-bottom: 0 }

/* The course */
.board { display: grid; grid-template-columns: minmax(0, 1fr) 22rem; gap: 2rem; align-items: start; margin-top: 1.75rem }
@media (width >= 60rem) { .to-waiting { display: none } }
@media (width < 60rem) { .board { grid-template-columns: minmax(0, 1fr) } }
.week h2 a { color: inherit; text-decoration: none }
.week h2 a:hover { text-decoration: underline }
.week.is-next { border-color: var(--primary) }
.week.is-over { border-color: var(--destructive) }
.slot { flex: 1; border-radius: 3px; background: var(--secondary) }
.slot.filled { background: var(--mark) }
.slot.over { background: repeating-linear-gradient(135deg, var(--destructive) 0 3px, var(--destructive-soft) 3px 5px) }
.meter { display: flex; align-items: center; gap: 0.6rem }
.slots { display: flex; gap: 1px; width: 8rem; height: 0.75rem }
.tally { font-variant-numeric: tabular-nums; white-space: nowrap }
.overview { display: grid; grid-template-columns: minmax(0, 1fr); gap: 0.6rem; margin-inline: 0 }
.overview ol { display: flex; gap: 0.25rem; overflow-x: auto }
.overview li { flex: 1 0 4rem; margin: 0 }
.overview a { display: grid; gap: 0.25rem; padding: 0.4rem; border-radius: var(--radius); color: inherit; text-align: center; text-decoration: none }
.overview a:hover { background: var(--muted) }
.overview .is-next a { box-shadow: inset 0 0 0 1px var(--primary) }
.overview .is-taught small::before { content: "✓ "; color: var(--success) }
.overview small { white-space: nowrap }
.tower { display: grid; align-items: end; height: 6.5rem }
.tower > span { display: flex; flex-direction: column-reverse; gap: 1px }
.waiting { margin-bottom: 1.5rem }
.waiting .details { flex-basis: 100% }
.waiting > .phrases { padding-inline: 1rem }
.waiting > .phrases > li:first-child { border-top: 0 }
.free-phrases { padding: 1rem; border-radius: var(--radius); background: color-mix(in oklch, var(--success-soft) 55%, transparent) }
.free-phrases h3 { color: var(--success) }
.free-phrases > p { margin-bottom: 0.6rem }

/* A week's sheet */
.word-cards { display: grid; gap: 0.5rem; grid-template-columns: repeat(5, 1fr); list-style: none; padding: 0 }
.word-cards li { margin: 0; padding: 0.75rem 1rem; border-radius: var(--radius); overflow-wrap: anywhere }
.word-cards p, .flash-card p, .recent-moves p { margin: 0 }
.word-cards [lang=ru] { font-size: 1.5rem; line-height: 1.25 }
.word-cards p:last-child { margin-top: 0.4rem; color: var(--foreground) }
.sheet-phrases a[lang=ru] { font-size: 1.25rem }
.sheet-phrases .owner { flex: 0 0 7rem; text-align: end }
.met { display: grid; grid-template-columns: 5rem 1fr; align-items: baseline }
@media screen and (width < 60rem) { .word-cards { grid-template-columns: repeat(2, 1fr) } }
@media print {
  .screen-only { display: none }
  .board { grid-template-columns: minmax(0, 1fr) }
  .word-cards li { padding: 0.5rem; border: 1px solid var(--border) }
  .word-cards [lang=ru] { font-size: 1.125rem }
  .word-cards li, .phrases > li { break-inside: avoid }
}

/* Practice */
.flash-card { width: 100%; max-width: 34rem; margin-inline: auto; text-align: center; overflow-wrap: anywhere }
.flash-card h2 { font-size: 1.5rem }
.flash-card .answer { display: grid; align-content: center; min-height: 8rem }
.flash-card [lang=ru] { color: var(--primary-text); font-size: 2rem; line-height: 1.25 }
.flash-card .row { justify-content: center }

/* Moving a phrase */
dialog.move { width: 42rem; margin-top: 6vh; max-height: 88vh }
.destinations { display: grid; grid-template-columns: repeat(auto-fill, minmax(5.75rem, 1fr)); gap: 0.4rem }
.destinations button { display: grid; gap: 0; place-content: start center; padding: 0.45rem 0.25rem; border: 1px solid var(--border); border-radius: var(--radius); text-align: center }
.destinations small { color: var(--muted-foreground) }
.destinations .is-free small { color: var(--success); font-weight: 600 }
.destinations button:has(.warning) { background: var(--warning-soft) }
.destinations small.warning { color: var(--warning); font-weight: 600; white-space: normal }
.destinations .is-over { background: var(--destructive-soft) }
.destinations .is-over small { color: var(--destructive) }
.destinations :disabled { border-style: dashed }
.destinations button[aria-pressed=true] { border-color: var(--primary); box-shadow: 0 0 0 1px var(--primary); background: var(--selected) }
.consequences, .consequences > li { display: grid; gap: 0.5rem }
.consequences > li { margin: 0; padding: 0.75rem 1rem; border-radius: var(--radius); background: var(--muted) }
.consequences > .no-change { background: var(--success-soft) }
.consequences > .knock-on { background: var(--warning-soft) }
.consequences > .is-over { background: var(--destructive-soft) }

/* Proposals */
.proposals { max-width: 46rem; overflow-wrap: anywhere }
.proposals > .proposal + h2 { margin-top: 1.5rem }
.proposal p { margin: 0 }
.proposal.is-closed { --gap: 0.5rem; background: none }
.proposals > form { max-width: none }
.ways .phrase { flex-basis: 7rem }
[role=option] > .phrase { padding-block: 0.3rem }
.steps select { width: auto }
.steps .fault { flex-basis: 100% }
.reason { font-style: italic; white-space: pre-line }
.route { white-space: nowrap }
.shifts, .tallies, .answers { display: grid; gap: 0.5rem; list-style: none; margin: 0; padding: 0 }
:is(.shifts, .tallies, .answers) > li { display: flex; flex-wrap: wrap; align-items: baseline; gap: 0.25rem 0.75rem; margin: 0 }
.joint-effects { display: grid; gap: 0.75rem; padding: 0.75rem 1rem; border-radius: var(--radius); background: var(--muted) }
.tallies { grid-template-columns: repeat(auto-fill, minmax(min(12.5rem, 100%), 1fr)); padding-top: 0.75rem; border-top: 1px solid var(--border) }

/* Linking */
h2[lang=ru] { font-size: 1.5rem; font-weight: 400; letter-spacing: 0 }
.link-form { gap: 0.5rem; max-width: none }
.choice { display: grid; grid-template-columns: 10rem 15rem 1fr; gap: 0.25rem 1rem; align-items: baseline }
dialog.confirm p { white-space: pre-line }
.captions { font-size: 0.8125rem; color: var(--muted-foreground) }
.choice input { width: 100%; max-width: 22rem }
.verdict { display: flex; flex-wrap: wrap; align-items: baseline; gap: 0.25rem 1rem }
@media (width < 48rem) {
  .choice { grid-template-columns: 1fr 1.4fr; padding-bottom: 0.6rem; border-bottom: 1px solid var(--border) }
  .captions { display: none }
  .link-form footer { border-top: 0 }
  .verdict { grid-column: 1 / -1 }
}

/* Merging two words */
dialog.merge { width: 36rem; margin-top: 6vh; max-height: 88vh; overflow-wrap: anywhere }
.merge .picker > input { width: 100%; margin-top: 0.25rem }
.merge fieldset label { align-items: center }
.merge fieldset input { margin-block: 0 }

/* Signing in */
.welcome { display: grid; justify-items: center; gap: 0.75rem; margin-block: 6vh 1.5rem; text-align: center }
.welcome > * { margin: 0 }
.welcome .logo { font-size: 1.75rem }
.welcome [lang=ru] { font-size: 1.5rem; color: var(--primary-text) }
.sign-in { width: 100%; max-width: 24rem; margin-inline: auto }
.signed-out { visibility: hidden }
.sign-in-again { width: 26rem; border: 0; background: none; box-shadow: none }
.sign-in-again[open] { display: grid; gap: 1rem }
.sign-in-again > .row { order: -1 }
.sign-in-again::backdrop { background: var(--background) }
fieldset[name=code] { display: contents }
