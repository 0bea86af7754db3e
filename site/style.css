@import "stet/look";

/* Cardboard and marker pen. Green and red are kept for boxes that are found and missing. */
@palette { color: #a8642a; gray: warm; buttons: ink }

:root {
  --font-size: 15px;
  --cardboard: #e2bd8c;
  --tape: #c99d63;
  --marker: #2c1e10;
  --moving: #3d82d6;
  --astray: #9a5fd0;
  --located: #1a9fa8;
  --paper: color-mix(in srgb, var(--cardboard) 16%, var(--background));
}

h1 { font-weight: 750 }
.roomy { --gap: 1.75rem }
.roomy > * { --gap: .75rem }
.shell > header { background: var(--paper); border-bottom: 3px solid var(--cardboard) }
.shell > header .wide-only { max-width: calc(100vw - 59rem); overflow: hidden; text-overflow: ellipsis }

/* A name may be long and have no spaces, so it wraps, even where the look would keep to one line. */
body { overflow-wrap: anywhere }
.sighting, .drops .badge, .found-in, .list small, select, [role=menuitem] { max-width: 100%; white-space: normal }
select, [role=menuitem] { height: auto; padding-block: .25rem }

/* On a tablet, the top bar only has room for the coordinator's six links as words. */
@media (48rem < width < 68rem) {
  .shell > header :is(nav svg, .wide-only) { display: none }
}

/* A screen's main part, with a narrower one beside it. On a phone, that goes below. */
.with-aside { display: grid; gap: 2rem 2.5rem; align-items: start; grid-template-columns: minmax(0, 1fr) }
@media (min-width: 56rem) {
  .with-aside { grid-template-columns: minmax(0, 1fr) 22rem }
}

/* A box is a piece of cardboard, with a strip of tape at the top. */
.carton {
  display: inline-grid;
  flex: none;
  place-items: center;
  min-width: 2.7em;
  height: 2.4em;
  padding: .45em .4em 0;
  border-radius: .2em;
  background: linear-gradient(var(--tape), var(--tape)) top / .7em .5em no-repeat var(--cardboard);
  box-shadow: inset 0 -.12em var(--tape);
  color: var(--marker);
  font-size: 1.1rem;
  font-weight: 800;
  line-height: 1;
  white-space: nowrap;
}

td .carton { font-size: .85rem }
.found-in { display: block }
.fragile { display: inline-flex; align-items: center; gap: .15em; color: var(--destructive); font-size: .85em; font-weight: 600; vertical-align: middle }
.stage { background: color-mix(in srgb, var(--stage) 22%, var(--card)); color: color-mix(in srgb, var(--stage) 35%, var(--foreground)); font-weight: 600 }
.stage.is-missing { background: var(--stage); color: var(--destructive-foreground) }

.heading > hgroup { flex: 1 1 10rem }
.heading > .carton { font-size: 1.75rem; margin-inline-end: .5rem }
.standing { background: var(--paper) }
.standing .verdicts { flex-wrap: wrap; max-width: 100% }
.standing > p { flex: 1 1 12rem }

.boxes .title { flex-wrap: wrap; gap: .15rem .6rem }
.verdicts:empty { display: none }
@media (max-width: 40rem) {
  .boxes > li { display: grid; grid-template-columns: auto 1fr }
  .boxes .verdicts { grid-column: 2 }
}

/* A box's journey is a line with a dot for each step. */
.journey { margin-inline-start: .3rem; padding: 0; list-style: none }
.journey li { position: relative; display: grid; margin: 0; padding: 0 1.2rem 1rem; border-inline-start: 2px solid var(--cardboard); line-height: 1.3 }
.journey li:last-child { border-color: transparent }
.journey li::before { content: ""; position: absolute; inset-inline-start: calc(-.45rem - 1px); width: .9rem; height: .9rem; border-radius: 50%; background: var(--tape) }

/* A link that makes its whole row clickable, apart from the row's buttons. */
li:has(.covers-row), li:has(.covers-row) :is(button, .button) { position: relative }
.covers-row { color: inherit; text-decoration: none }
.covers-row:hover { text-decoration: underline }
.covers-row::after { content: ""; position: absolute; inset: 0 }

.tiles { display: grid; gap: 1rem; grid-template-columns: repeat(auto-fill, minmax(min(17rem, 100%), 1fr)); padding: 0; list-style: none }
.tiles progress { width: 100% }

/* A mover has a phone in one hand, so these rows are large targets. */
.ticks { padding: 0; list-style: none }
.ticks li { padding-bottom: .4rem }
.ticks label { display: flex; align-items: center; gap: .8rem; width: 100%; padding: .55rem .8rem; border: 1px solid var(--border); border-radius: var(--radius); cursor: pointer }
.ticks label:has(:checked) { border-color: var(--tape); background: var(--paper) }
.ticks label:has(:disabled) { cursor: default; opacity: .65 }
.ticks input { flex: none; width: 1.5rem; height: 1.5rem }
.ticks strong { margin-inline-end: .5em }
.ticks .about { display: grid; flex: 1; justify-items: start }
@media (min-width: 40rem) {
  .ticks .about { grid-template-columns: 1fr auto }
  .ticks .stage { grid-area: 1 / 2 / span 2; align-self: center; margin-inline-start: .8rem }
  .ticks small { grid-column: 1 }
}

.drops li { flex-wrap: wrap; align-items: center }
.drops li > div { flex-basis: 4rem }
.drops li > .row > button { min-height: 2.75rem }
.room-menu { max-height: 20rem; overflow-y: auto }

/* The rooms to search. The likeliest that's left is picked out. */
.leads { display: grid; gap: .5rem; padding: 0; list-style: none }
.leads > li { display: flex; align-items: center; gap: 1rem; margin: 0; padding: .8rem 1rem; border: 1px solid var(--border); border-radius: var(--radius) }
.leads > li > div { flex: 1; min-width: 0 }
.leads > li:not(.searched) { border-color: var(--foreground); box-shadow: 0 0 0 1px var(--foreground) }
.leads > li:not(.searched) ~ li { border-color: var(--border); box-shadow: none }
.leads .place { flex: none; font-size: 1.6rem; font-weight: 800 }
.leads .row { gap: .1rem .6rem }
.leads .companions { gap: .3rem; margin-top: .3rem }
.leads .companions strong { min-width: 6.5rem; font-weight: 400 }
.leads .carton { font-size: .75rem }
.leads > li > .answers { display: grid; flex: none; gap: .6rem; max-width: 7.5rem }
.answers > button { min-height: 2.75rem }
.leads label small { display: block }
.leads .searched > :not(.answers) { opacity: .55 }
.leads .searched h3 { text-decoration: line-through }
@media (max-width: 40rem) {
  .leads .companions strong { width: 100% }
}

.report { align-content: start; justify-content: start }
.report > :first-child { flex-wrap: nowrap }

/* The boxes to fetch. A room's name stays under the top bar while its boxes scroll by. */
.find-room { width: 100% }
.pickup { padding-bottom: 1.25rem }
.pickup > header { position: sticky; top: 3.25rem; z-index: 1; display: flex; align-items: center; gap: .75rem; padding-block: .5rem; border-bottom: 2px solid var(--cardboard); background: var(--background) }
.pickup hgroup { flex: 1 }
.pickup button { flex: none; min-height: 2.75rem }
:is(.pickup, .haul) ul { margin: 0; padding: 0; list-style: none }
.choices { display: grid; gap: .4rem }
.haul ul { max-height: 50dvh; overflow-y: auto }
.stray { display: flex; align-items: center; gap: .8rem; margin: 0; padding-block: .6rem; border-bottom: 1px solid var(--border) }
.stray > div { display: grid; flex: 1 }
.stray .row { flex-wrap: wrap; gap: 0 .6rem }

/* The button is beside the number, so that the answer below them shows above a phone's keyboard. */
.seen-number { display: grid; grid-template-columns: minmax(0, 1fr) 5.5rem; gap: .4rem .5rem }
.seen-number > :is(label, .field-error) { grid-column: 1 / -1; margin: 0 }
.seen-number > :is(input, button) { grid-row: 2; min-height: 2.75rem }

/* The coordinator's overview, in which each stage has a color. */
.is-packed { --stage: #b3aca3 }
.is-on_cart { --stage: var(--moving) }
.is-delivered { --stage: var(--tape) }
.is-wrong_room, .is-unrecorded { --stage: var(--astray) }
.is-elsewhere { --stage: var(--located) }
.is-missing { --stage: var(--destructive-fill) }
.is-found { --stage: var(--success-mark) }

.stage-bar { display: flex; gap: 2px; height: 1.1rem; border-radius: .35rem; overflow: hidden }
.stage-bar > * { min-width: 4px; background: var(--stage) }
.legend { display: flex; flex-wrap: wrap; gap: .5rem 2rem }
.legend > div { display: block }
.legend dt::before { content: ""; display: inline-block; width: .7em; height: .7em; margin-inline-end: .4em; border-radius: 2px; background: var(--stage) }
.legend dd { margin: 0; font-size: 1.6rem; font-weight: 750; line-height: 1.2 }

.room { align-content: start; justify-content: start }
.room > .row { flex-wrap: nowrap; align-items: start }
.room .badge { flex: none }
.room.complete { border-color: var(--success-mark) }
.pieces { display: flex; flex-wrap: wrap; gap: .3rem }
.pieces:empty { display: none }
.pieces a { position: relative; min-width: 2.2rem; padding: .2rem .35rem; border-bottom: 3px solid var(--stage); border-radius: .25rem; background: color-mix(in srgb, var(--stage) 24%, var(--card)); color: inherit; font-size: .85rem; font-weight: 700; text-align: center; text-decoration: none }
.pieces .is-missing { background: var(--stage); color: var(--destructive-foreground) }

/* Labels to cut out */
.paper-label { margin: 0; padding: 1.25rem; border: 2px dashed var(--input); break-inside: avoid }
.paper-label > strong { font-size: 4.5rem; font-weight: 800; line-height: 1 }
.paper-label h2 { margin-block: .5rem 0; font-size: 1.6rem }
.paper-label .row { justify-content: space-between; margin-top: .75rem; padding-top: .5rem; border-top: 2px solid }
@media print {
  .screen-only { display: none }
}

/* Signing in */
.welcome { display: flex; flex-wrap: wrap; gap: 2rem 4rem; place-content: center; align-items: center; min-height: 100dvh; padding: 1.5rem; background: var(--paper) }
.welcome > .stack:first-child { flex: 0 1 26rem }
.pile { display: grid; grid-template-columns: auto auto; gap: 3px; justify-content: start; justify-items: center }
.pile .carton { font-size: 2rem }
.pile .carton:first-child { grid-column: span 2 }
.welcome h1 { font-size: 2.75rem; line-height: 1.1 }
.sign-in { width: 100%; max-width: 24rem }
.signed-out { visibility: hidden }
.sign-in-again { width: 26rem; border: 0; background: none; box-shadow: none }
.sign-in-again[open] { display: grid; gap: 1rem }
.sign-in-again > .row { order: -1 }
.sign-in-again::backdrop { background: var(--background) }
fieldset[name=code] { display: contents }
