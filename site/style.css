@import "stet/look";
@palette { color: #f2b63c; gray: warm }

:root {
  --font-heading: "Rockwell", "Roboto Slab", Georgia, serif;
  --floating: #5fd0c5;
  --stuck: #f0d9a0;
  --hauled: #f08a3c;
  --gone: #7fa6f0;
  background: #14100f;
}

html, body { height: 100%; overflow: hidden; }
main { display: grid; grid-template: minmax(0, 1fr) auto / minmax(0, 1fr); height: 100dvh; }

.scene { position: relative; }
canvas { position: absolute; inset: 0; width: 100%; height: 100%; touch-action: none; cursor: crosshair; }
canvas:focus-visible { outline: 2px solid var(--primary); outline-offset: -2px; }
.no-gpu { position: absolute; inset: 40% 0 auto; text-align: center; }

.panel {
  display: flex;
  flex-wrap: wrap;
  align-items: center;
  gap: 0.5rem 1.75rem;
  box-sizing: border-box;
  min-height: 70px;
  padding: 0.5rem 1rem;
  border-top: 2px solid #3b2a20;
  background: #1a1412;
  font-variant-numeric: tabular-nums;
}

.panel dl, .panel dd, .panel dt { margin: 0; }
.panel dt { color: var(--muted-foreground); font-size: 0.75rem; font-weight: 400; white-space: nowrap; }

.tools { display: flex; flex-wrap: wrap; gap: 0.5rem; }
.tools [aria-pressed="true"] { background: var(--primary); color: var(--primary-foreground); }
.gate { min-width: 9.25rem; }
.gate, .winch {
  background-image: linear-gradient(#1b7f7a, #1b7f7a);
  background-repeat: no-repeat;
  transition: background-size 0.2s linear;
}

.dial { display: grid; place-content: center; width: 1.25em; height: 1.25em; }

.gauges { display: flex; gap: 1rem; }
.gauges div { min-width: 7.25rem; }
.gauges dd { font-size: 1.05rem; font-weight: 650; white-space: nowrap; }
.gauges small { display: inline; color: var(--muted-foreground); font-weight: 400; }

.ledger { flex: 1 1 18rem; }
.ledger dl { display: grid; grid-template-columns: 1fr 1fr 1.2fr 1.5fr; gap: 0.5rem; line-height: 1.25; }
.ledger dd { color: var(--tone); font-weight: 650; }
.shares { display: flex; height: 6px; margin-bottom: 0.35rem; overflow: hidden; border-radius: 3px; }
.shares span { background: var(--tone); transition: flex-grow 0.2s linear; }
.floating { --tone: var(--floating); }
.stuck { --tone: var(--stuck); }
.hauled { --tone: var(--hauled); }
.gone { --tone: var(--gone); }

.street-sign, .plan, .advice, .cleared {
  border-radius: 0.6rem;
  background: rgb(20 15 14 / 85%);
}

.overhead {
  position: absolute;
  inset: 0.6rem 0.6rem auto;
  display: flex;
  flex-wrap: wrap;
  align-items: start;
  justify-content: space-between;
  gap: 0.3rem;
  pointer-events: none;
}

.plan:has(p) { padding: 0.3rem 0.7rem; }
.plan p { margin: 0; font-size: 0.9rem; line-height: 1.3; }
.waiting { color: var(--primary-text); font-weight: 650; }
.planning::after { content: ""; position: absolute; inset: 0; border: 4px dashed var(--primary); pointer-events: none; }

.street-sign { display: flex; align-items: center; gap: 0.25rem; min-width: 0; padding: 0.2rem; pointer-events: auto; }
.street-sign select { width: auto; border-color: transparent; background-color: transparent; font: 700 1rem var(--font-heading); }
.clock { min-width: 5.5rem; color: var(--muted-foreground); font-size: 0.85rem; font-variant-numeric: tabular-nums; }

.underfoot { position: absolute; inset: auto 0 0.75rem; display: grid; gap: 0.3rem; pointer-events: none; }
.advice, .cleared { width: fit-content; max-width: calc(100% - 3.5rem); margin: 0 auto; }
.advice { padding: 0.4rem 0.9rem; text-align: center; }
.urgent { background: rgb(150 24 18 / 92%); }

.cleared { display: flex; flex-wrap: wrap; align-items: center; gap: 0.5rem 1.5rem; padding: 0.6rem 1rem; pointer-events: auto; }
.cleared h2 { margin: 0; color: var(--primary-text); }
.cleared p { margin: 0; }

.help ul { display: grid; gap: 0.5rem; margin: 0; }
.help h1 { outline: none; }
.help b { color: var(--primary-text); }

/* Each icon goes above its word, so that all seven buttons fit in one row. */
@media (max-width: 480px) {
  .panel { padding-inline: 0.6rem; }
  .tools { flex: 1 1 100%; flex-wrap: nowrap; gap: 0.25rem; min-width: 0; }
  .tools button { flex-direction: column; gap: 0; min-width: 2.75rem; padding: 0.2rem 0.3rem; font-size: 0.8rem; }
  .tools .gate { flex: 1; line-height: 1; white-space: normal; }
  .advice { max-width: calc(100% - 1.2rem); }
}

@media (max-width: 380px) {
  .tools { gap: 0.125rem; margin-inline: -0.4rem; }
  .tools button { min-width: 2.5rem; padding-inline: 0.1rem; font-size: 0.75rem; }
}
