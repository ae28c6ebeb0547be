@import "stet/look";

@palette { color: #b5382b }

:root {
  --night: #172c30;
  --ink: #3a2620;
  --cream: #fff6e3;
  --gold: #f2c66d;
  --font-heading: "Iowan Old Style", "Palatino Linotype", Georgia, serif;
  --radius: 10px;
}

html, body { margin: 0; background: var(--night) }

.game {
  display: grid;
  grid-template: "header stage" auto "panel stage" 1fr / 20rem minmax(0, 1fr);
  gap: 0.9rem 1rem;
  box-sizing: border-box;
  min-height: 100dvh;
  padding: 1.1rem;
  background: var(--night);
  color: var(--cream);
}

.game > header { grid-area: header }
.game h1 { margin: 0; color: var(--gold); font-size: 1.65rem; font-style: italic; line-height: 1.15 }
.address { margin: 0; color: #b9cbc5 }

.panel { grid-area: panel; display: flex; flex-direction: column; gap: 0.9rem }
.panel p { margin: 0 }
.note { color: #b9cbc5; font-size: 0.9rem; line-height: 1.45 }

.buttons { display: grid; grid-template-columns: 1fr 1fr; gap: 0.45rem }
.game button { padding-inline: 0.5rem; border: 1px solid #4a6768; background: #223d41; color: var(--cream); box-shadow: none }
.game button:hover:enabled { background: #2f5156 }
.game button:focus-visible { outline: 2px solid var(--gold) }

/* The pointer is located by the drawing's width, so the drawing has to fill its element. */
.stage { grid-area: stage; display: grid; place-items: center; height: calc(100dvh - 2.2rem); container-type: size }
.stage > svg { display: block; width: min(100cqw, 100cqh * var(--shape)) }
.plan { --shape: 2000 / 1344 }
.plan { cursor: crosshair; touch-action: none; user-select: none; -webkit-user-select: none }

@media (prefers-reduced-motion: no-preference) {
  .bob { animation: bob 0.8s ease-in-out infinite alternate }
  .plan .scuff { animation: scuff 0.35s ease-out }
}

@keyframes bob { to { transform: translateY(-10px) } }
@keyframes scuff { from { transform: scale(2.6); opacity: 0.3 } }
