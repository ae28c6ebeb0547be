@import "stet/look";

@palette { color: #b5382b }

:root {
  --night: #172c30;
  --slate: #223d41;
  --pale-gray: #b9cbc5;
  --ink: #3a2620;
  --cream: #fff6e3;
  --red: #b5382b;
  --gold: #f2c66d;
  --font-heading: "Iowan Old Style", "Palatino Linotype", Georgia, serif;
  --radius: 10px;
  --page-padding: 1.1rem;
  --height-inside-padding: calc(100dvh - 2 * var(--page-padding));
  /* The stage needs this much to draw the plan, or the taller closing picture, 260 pixels wide. */
  --least-width: 261px;
  --least-height: 211px;
}

html, body { margin: 0; background: var(--night) }

/* The panel is beside the stage, unless the window calls for the single column further down. */
.game {
  display: grid;
  grid-template: "header stage" auto "panel stage" 1fr / minmax(0, 20rem) minmax(var(--least-width), 1fr);
  gap: 0.9rem 1rem;
  box-sizing: border-box;
  min-height: 100dvh;
  padding: var(--page-padding);
  background: var(--night);
  color: var(--cream);
}

.game > header { grid-area: header; display: grid; grid-template: "title title mute" "address book book" / 1fr auto auto; gap: 0.15rem 0; align-items: center }
.game > header > .icon { grid-area: mute }
.open-book { grid-area: book }
.game h1 { grid-area: title; margin: 0; color: var(--gold); font-size: 1.65rem; font-style: italic; line-height: 1.15 }
.address { grid-area: address; margin: 0; color: var(--pale-gray) }
.news { grid-column: 1 / -1; margin: 0.3rem 0 0; color: var(--gold); font-size: 0.9rem }

.panel { grid-area: panel; display: flex; flex-direction: column; gap: 0.9rem }
.panel p { margin: 0 }
/* There's room for a long tip, so that the buttons stay put when it changes. */
.tip { min-height: 3lh }
.note { color: var(--pale-gray); font-size: 0.9rem; line-height: 1.45 }

.paper { display: grid; align-content: start; gap: 0.35rem; box-sizing: border-box; padding: 0.9rem 1rem; border-radius: var(--radius); background: var(--cream); color: var(--ink) }
.paper:focus { outline: none }
.paper h2 { margin: 0; color: var(--red); font: bold 1.4rem var(--font-heading) }
.paper > p { font-size: 0.9rem; line-height: 1.35 }
.paper > .standing { margin-top: 0.3rem; padding-top: 0.5rem; border-top: 1px solid #e3d2b0; font-weight: 500 }
/* There's room for a long request, so that what's below it stays put at a doorbell. */
.request { min-height: 13.4rem }

.quote { display: grid; grid-template-columns: 3.5rem 1fr; gap: 0.7rem; margin-top: 0.4rem }
.quote small { display: block; color: #7d6455; font-size: 0.75rem }
.quote q { font: 1.1rem / 1.25 var(--font-heading) }
.quote strong { padding-inline: 0.15em; border-radius: 4px; background: #ffd95e }
/* Two quotes fit in the height of a request, so that a star doesn't move the plan. */
.request:has(.quote + .quote) .quote { grid-template-columns: 2.4rem 1fr; margin-top: 0.1rem }

.score { padding: 0.15rem 0.5rem 0.3rem; border-radius: var(--radius); background: var(--slate); text-align: center }
.score div { display: flex; align-items: baseline; gap: 0.4rem }
.score p { color: var(--pale-gray); font-size: 0.85rem }
.score .starred, .trips .earned.starred { color: var(--gold) }
.starred svg { width: 0.8em; height: 0.8em; margin-inline-end: 0.2em; fill: currentColor; vertical-align: baseline }

.seating { width: 100%; overflow: visible }
.figures, .score dl { display: flex; justify-content: space-around; gap: 0.5rem; margin: 0; text-align: center }
.figures div { display: block }
:is(.figures, .score) dt { color: var(--pale-gray); font-size: 0.75rem }
:is(.figures, .score) dd { margin: 0; font: 1.45rem var(--font-heading); font-variant-numeric: lining-nums; white-space: nowrap }

/* It belongs with the buttons below, so it takes back half of the panel's gap to match theirs. */
.back-up { margin-bottom: -0.45rem; touch-action: manipulation }
.buttons { display: grid; grid-template-columns: 1fr 1fr; gap: 0.45rem }
:is(header, .panel) button { padding-inline: 0.5rem; border: 1px solid #4a6768; background: var(--slate); color: var(--cream); box-shadow: none }
:is(header, .panel) button:hover:enabled { background: #2f5156 }
:is(header, .panel) button:focus-visible, .seating :focus-visible { outline: 2px solid var(--gold) }
.panel button.primary { grid-column: 1 / -1; border-color: transparent; background: var(--red) }
.panel button.primary:hover:enabled { background: #cf4536 }

.trips { display: grid; gap: 0.1rem }
.panel .trips button { display: grid; grid-template: "swatch room room earned" "swatch walked par earned" / auto auto 1fr auto; gap: 0 0.6rem; justify-items: start; height: auto; padding-block: 0.1rem; border-color: transparent; background: none; line-height: 1.2 }
.panel .trips button[aria-pressed="true"] { border-color: var(--gold) }
.trips b { grid-area: room; font-weight: 500 }
.trips :is(small, .par, .earned) { color: var(--pale-gray); font-size: 0.85rem }
.trips small { grid-area: walked }
.par { grid-area: par }
.earned { grid-area: earned }
.swatch { grid-area: swatch; width: 1.4rem; height: 0.7rem; border-radius: 1rem }

/* The book leaves 0.8rem of the window on every side. */
.book { display: flex; flex-direction: column; gap: 0.7rem; box-sizing: border-box; width: min(28rem, 100vw - 1.6rem); max-width: none; max-height: calc(100dvh - 1.6rem); padding: 1rem; background: var(--cream); color: var(--ink) }
.book > *, .book :is(h2, p) { margin: 0 }
.book h2 { color: var(--red); font: bold 1.4rem var(--font-heading) }
.book .heading { display: flex; align-items: center; justify-content: space-between }
.book form { display: grid; grid-template-columns: 1fr auto; gap: 0.3rem 0.5rem }
.book form button { align-self: end }
.book form p { grid-column: 1 / -1; color: var(--red) }
.total { font: 1.2rem var(--font-heading) }
.total svg { color: #c98f12 }
.bests { min-height: 6rem; padding: 0; --row-background: var(--cream) }
.bests :is(th, td) { padding-inline: 0.4rem }
/* The four columns share the book's width evenly, down to 48 pixels each. The table's own least width
   is wider than a phone. */
.bests table { min-width: calc(4 * 48px) }
.bests th { width: 25% }
.bests .row-link { color: var(--red); font-weight: bold; text-decoration: underline }

/* The pointer is located by the drawing's width, so the drawing has to fill its element. The view
   that draws the stage sets --shape, which is the drawing's width over its height. */
.stage { grid-area: stage; position: sticky; top: var(--page-padding); display: grid; place-items: center; height: var(--height-inside-padding); min-height: var(--least-height); container-type: size }
.stage > svg { display: block; width: min(100cqw, 100cqh * var(--shape)) }
.plan { cursor: crosshair; touch-action: none; user-select: none; -webkit-user-select: none }

/* A single column, for a phone or a tablet that's held upright, and for any window under 640 pixels
   wide, which has no room for the panel beside the house. */
@media (max-width: 56rem) and (orientation: portrait), (width < 40rem) {
  .game { display: flex; flex-direction: column; gap: 0.7rem; padding: 0.8rem }
  .panel { display: contents }
  .game > header { order: -2 }
  .paper, .score { order: -1 }
  .tip, .buttons { order: 1 }
  .seating, .figures { order: 2 }
  .seating { max-height: 9rem }
  .request { min-height: 12.4rem }
  /* The stage runs from edge to edge. At that width the closing picture is 80.6vw high and the plan
     67.2vw, so 84vw holds either, and leaves a strip of 8.4vw above and below the plan. */
  .stage { position: static; height: 84vw; margin-inline: -0.8rem; overflow: hidden }
  /* A close-up spreads into those strips. */
  .plan { overflow: visible }
  /* It takes the strip under the plan, so that the tip stays in view too. */
  .back-up { position: relative; align-self: center; margin-block: -8.4vw 0 }

  /* The column in a window that's wider than it's tall, such as a split screen. The house has to fit
     the window's height, so there may be no strip for the button. */
  @media (orientation: landscape) {
    .stage { max-height: var(--height-inside-padding) }
    /* A finger on the plan steers, so 64 pixels of the window are always left to scroll from. */
    .plan { max-width: calc((100dvh - 64px) * var(--shape)) }
    .back-up { margin-top: 0 }
  }
}

/* On a phone, either way up and in either layout, the table is too small to steer by finger. So the
   plan zooms in on it for as long as a finger is down. */
@media (max-width: 40rem), (max-height: 30rem) {
  .close-up { transform: scale(1.7) }
}

@media (prefers-reduced-motion: no-preference) {
  .scene { transition: transform 0.35s }
  .bob { animation: bob 0.8s ease-in-out infinite alternate }
  .leaf { animation: leaf 0.7s ease-out }
  .pop { animation: pop 0.4s ease-out }
  .chime { animation: chime 0.7s ease-out 2 }
  .walk-up { animation: walk-up 0.8s ease-out }
  .ring { animation: ring 0.18s ease-in-out 4; transform-origin: 20% 0 }
  .sweep { animation: appear 0.7s backwards; transition: opacity 0.25s }
  .plan .scuff > g { animation: scuff 0.35s ease-out }
}

@keyframes bob { to { transform: translateY(-10px) } }
@keyframes scuff { from { transform: scale(2.6); opacity: 0.3 } }
@keyframes leaf { from { transform: translateY(-70px) scale(1.3); opacity: 0 } }
@keyframes pop { from { transform: scale(0) } 70% { transform: scale(1.15) } }
@keyframes chime { from { transform: scale(0.1); opacity: 1 } }
@keyframes walk-up { from { transform: translateX(-110px); opacity: 0 } }
@keyframes ring { 25% { rotate: -3deg } 75% { rotate: 3deg } }
@keyframes appear { from { opacity: 0 } }
