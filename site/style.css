@import "stet/look";
@palette { color: #6cc8f5 }

:root {
  --font-size: 14px;
  --font-heading: "Iowan Old Style", "Palatino Linotype", Palatino, Georgia, serif;
  --radius: 10px;
  --ink: #fdf4e3;
  --faint-ink: #cfc6d6;
  --silver: #f6d57c;
  --planned: #6cc8f5;
  --unused: #ff9ae2;
  --panel: rgb(24 22 48 / 0.86);
}

html, body { margin: 0; height: 100%; overflow: hidden; background: #181630; }
main { position: fixed; inset: 0; overflow: hidden; color: var(--ink); font-variant-numeric: tabular-nums; user-select: none; }
canvas { position: absolute; inset: 0; width: 100%; height: 100%; touch-action: none; outline: none; cursor: grab; }
canvas:focus-visible { outline: 3px solid var(--ink); outline-offset: -3px; }
canvas.building { cursor: crosshair; }
h1, h2, p, dl, dd { margin: 0; }
h2 { font-size: 1rem; }
.no-gpu { position: absolute; inset: 40% 1rem auto; text-align: center; font-size: 1.3rem; }

.panel { box-sizing: border-box; padding: 10px 14px; border-radius: 14px; background: var(--panel); box-shadow: 0 2px 12px rgb(20 10 30 / 0.3); pointer-events: auto; }
.panel button { color: inherit; }
.panel button[aria-pressed="true"] { background: var(--ink); color: #221d40; }

.top { position: absolute; inset: 8px 12px auto; display: grid; grid-template-columns: 1fr auto 1fr; align-items: start; gap: 8px; pointer-events: none; }
.almanac { display: contents; }
.almanac hgroup { display: block; justify-self: start; padding: 5px 14px 7px; }
.almanac h1 { font-size: 1.3rem; line-height: 1.25; }
.almanac p { color: inherit; font-size: 0.85rem; }
.clock { margin-right: 0.7em; font-weight: 700; }
.controls { grid-area: 1 / -2; justify-self: end; display: flex; align-items: center; gap: 2px 6px; padding: 4px; white-space: nowrap; }
.speeds { display: flex; gap: 2px; }

.unsaved { grid-column: 1 / -1; justify-self: center; padding: 2px 11px; border-radius: 12px; background: var(--silver); color: #221d40; font-weight: 600; }
.elsewhere { width: fit-content; text-align: center; }
.elsewhere button { margin-top: 12px; }

#map-keys { display: none; grid-column: 1 / -1; justify-self: center; padding: 2px 11px; border-radius: 12px; background: var(--panel); font-size: 0.8rem; text-align: center; }
canvas:focus-visible ~ .top #map-keys { display: block; }

.desk { position: absolute; inset: auto 12px 10px; display: grid; grid-template-columns: 1fr auto 1fr; align-items: end; gap: 10px; pointer-events: none; }

.accounts { width: min(100%, 300px); }
.accounts dl { display: grid; grid-template-columns: repeat(4, 1fr); gap: 6px; line-height: 1.25; }
.accounts dt { color: var(--part); font-size: 0.75rem; }
.accounts dd { font-weight: 600; }
.bar { display: flex; height: 7px; margin: 5px 0 6px; overflow: hidden; border-radius: 4px; background: rgb(255 255 255 / 0.15); }
.bar i { background: var(--part); }
.stored { --part: #d6f3ff; }
.carried { --part: #55bdf7; }
.sold { --part: var(--silver); }
.melted { --part: #7cc87a; }

.anar { --cloth: #ee5560; }
.qaleh { --cloth: #f2b632; }
.city { --cloth: #b07cf0; }
.sign { position: absolute; translate: -50% 0; display: grid; padding: 2px 8px 3px; border-left: 3px solid var(--cloth); border-radius: 5px; background: rgb(24 22 48 / 0.7); line-height: 1.15; white-space: nowrap; pointer-events: none; }
.sign strong { font-family: var(--font-heading); font-size: 0.85rem; }
.sign small { color: var(--silver); font-size: 0.68rem; }

.tools { position: relative; }
.advice { position: absolute; bottom: calc(100% + 5px); left: 50%; translate: -50% 0; width: max-content; box-sizing: border-box; max-width: max(100%, 100vw - 644px); padding: 2px 11px; border-radius: 12px; background: var(--panel); font-size: 0.8rem; text-align: center; }
.toolbar { display: flex; gap: 2px; padding: 5px; }
.toolbar button, .purse { display: flex; flex-direction: column; align-items: center; justify-content: start; gap: 0; width: 60px; min-width: max-content; height: 60px; padding: 6px 3px 0; box-sizing: border-box; font-size: 0.74rem; line-height: 1.25; }
.toolbar svg { width: 20px; height: 20px; margin-bottom: 2px; }
.toolbar small { color: var(--silver); font-size: 0.7rem; }
.toolbar [aria-pressed="true"] small { color: #7a5200; }
.toolbar .too-dear { opacity: 0.55; }
.purse { margin-right: 4px; border-right: 1px solid rgb(255 255 255 / 0.2); color: var(--silver); }
.purse b { font-size: 0.95rem; line-height: 1; }
.toasts { --toasts-inset: 4rem 0.75rem auto auto; }

.caravan { grid-area: 1 / 2; justify-self: center; width: min(420px, 100vw - 24px); padding: 4px 6px 8px 14px; border-left: 4px solid var(--cloth); font-size: 0.86rem; line-height: 1.35; }
.caravan header { display: flex; justify-content: space-between; align-items: center; }
.legend { color: var(--faint-ink); font-size: 0.75rem; }
.legend i { font-style: normal; font-weight: 600; }
.cool { color: #8fe0ff; }
.warm { color: #ffd24a; }
.hot { color: #ff8068; }

.goal { justify-self: end; width: min(100%, 300px); font-size: 0.86rem; line-height: 1.3; }
.goal small { color: var(--faint-ink); font-size: 0.75rem; }
.delivered { --part: #b07cf0; }

#plan { position: relative; align-items: center; }
#plan, .choices button:not(.primary) { background: rgb(255 255 255 / 0.16); }
#plan[aria-pressed="true"] { background: var(--planned); }
#plan-waiting { position: absolute; top: -9px; right: -6px; padding: 0 5px; border-radius: 8px; background: var(--silver); color: #221d40; font-size: 0.68rem; line-height: 1.3; }
.planning::after { content: ""; position: absolute; inset: 0; border: 3px dashed var(--planned); pointer-events: none; }
.plan { justify-self: end; width: min(100%, 300px); font-size: 0.86rem; line-height: 1.3; }
.verdict { min-height: 2.6em; }
.unused { color: var(--unused); }
.forecast { width: min(100%, 340px); padding: 6px 8px; }
.forecast div { margin: 0; padding: 0; border: 0; border-radius: 0; background: none; box-shadow: none; }
.forecast table { width: 100%; font-size: 0.75rem; line-height: 1.25; }
.forecast :is(tr, th, td) { height: auto; padding: 0; border: 0; background: none; box-shadow: none; color: inherit; font-size: inherit; }
.forecast :is(th, td) + * { padding-left: 5px; }
.forecast th, .forecast th * { white-space: normal; vertical-align: bottom; }
.forecast th, .forecast td:first-child { color: var(--faint-ink); }
.forecast tbody tr:last-child td { color: var(--silver); }
.choices { display: flex; gap: 4px; margin-top: 6px; }
.choices button { flex: auto; padding-inline: 2px; white-space: nowrap; }
.choices .primary { color: #221d40; }

/* A narrow window has no room beside the tools, so the other panels go above them. */
@media (max-width: 1000px) {
  .desk { grid-template-columns: 1fr 1fr; gap: 6px; }
  .tools { grid-row: 2; grid-column: 1 / -1; justify-self: center; display: grid; justify-items: center; gap: 4px; }
  .advice { position: static; translate: none; max-width: calc(100vw - 24px); }
  .top { grid-template-columns: 1fr auto; }
  .caravan { grid-area: 2 / 1 / auto / -1; }
  .goal small { display: none; }
}

@media (max-width: 560px) {
  :root { --font-size: 12px; }
  .desk { inset-inline: 6px; grid-template-columns: 3fr 2fr; align-items: stretch; }
  .accounts, .goal { padding: 7px 10px; }
  .toolbar { box-sizing: border-box; width: min(446px, 100vw - 12px); }
  .toolbar button, .purse { flex: 1; font-size: min(0.8rem, 3.5vw); }
  .weather { display: block; }
  /* The speeds go underneath, where their tooltips cover no button. */
  .controls { flex-direction: column-reverse; align-items: stretch; }
  .toasts { --toasts-inset: 8.5rem 0.75rem auto auto; }

  /* The open plan takes the whole width, so the rest gives up some height for it. */
  .planning :is(h1, .weather) { display: none; }
  .planning .controls { display: grid; column-gap: 2px; }
  .planning .speeds { grid-area: 2 / 1 / auto / 3; justify-self: center; }
  .planning .desk { grid-template-columns: 1fr; gap: 4px; }
  .planning .tools { grid-row: 3; }
  .forecast, .plan { width: 100%; padding: 5px 10px; }
  .forecast table { line-height: 1.15; }
  .plan { font-size: 0.75rem; }
  .plan h2 { font-size: 0.8rem; line-height: inherit; }
  .choices { margin-top: 3px; }
  .planning .toasts { --toasts-inset: 6.5rem 0.75rem auto auto; }
}

@media (max-width: 560px) and (max-height: 700px) {
  .planning .advice { display: none; }
}

/* A phone on its side has hardly any height to spare. */
@media (max-height: 480px) {
  .desk { grid-template-columns: 1fr auto 1fr; }
  .tools { grid-row: auto; grid-column: auto; }
  .advice, .sign small, .almanac h1, .accounts dl, .goal p, .goal small { display: none; }
  .accounts h2, .goal h2 { font-size: 0.8rem; }
  .toolbar button, .purse { width: min(60px, 8.8vw); }
}

/* There the open plan goes down the right side. camera.stet knows how much it covers. */
@media (max-height: 480px) and (min-width: 481px) {
  .planning .desk { inset-inline: 6px; grid-template-columns: minmax(0, 1fr) 250px; gap: 4px; }
  .planning .tools { grid-area: 2 / 1; justify-self: stretch; display: flex; justify-content: center; }
  .planning .toolbar { flex: 0 1 446px; box-sizing: border-box; min-width: 0; }
  .planning .toolbar > * { flex: 1; font-size: min(0.74rem, 2vw); }
  .forecast, .plan { grid-column: 2; width: 100%; padding: 5px 8px; font-size: 0.75rem; }
  .forecast table { font-size: 0.72rem; line-height: 1.15; }
  .planning .toasts { --toasts-inset: 4rem auto auto 0.75rem; max-width: calc(100vw - 280px); }
  .planning :is(.caravan, .unsaved, #map-keys) { grid-column: 1 / -1; justify-self: start; max-width: calc(100vw - 280px); }
}
