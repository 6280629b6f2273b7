@import "stet/look";
@palette { color: #f5b061; gray: cool }

html, body { margin: 0; height: 100%; overflow: hidden; background: #141c30; }
canvas { position: fixed; inset: 0; width: 100%; height: 100%; touch-action: none; }
.alert { position: fixed; top: 45%; left: 50%; translate: -50%; }

.glass { background: rgb(15 20 38 / 0.82); backdrop-filter: blur(10px); border-radius: 1rem; box-shadow: 0 4px 24px rgb(5 8 20 / 0.35); }

footer { position: fixed; inset: auto 0.5rem 1rem; display: grid; justify-items: center; gap: 0.5rem; pointer-events: none; }
.hint { margin: 0; padding: 0.15rem 0.8rem; border-radius: 1rem; font-size: 0.85rem; text-align: center; background: rgb(15 20 38 / 0.65); }
.tools { display: flex; gap: 0.15rem; padding: 0.35rem; pointer-events: auto; }
.tools button { border-radius: 0.7rem; }
.tools button[aria-pressed=true] { color: #2a1706; background: #ffc878; }
