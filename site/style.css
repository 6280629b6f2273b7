@import "stet/look";
@palette { color: #f5b061; gray: cool }

html, body { margin: 0; height: 100%; overflow: hidden; background: #141c30; }
canvas { position: fixed; inset: 0; width: 100%; height: 100%; touch-action: none; }
.alert { position: fixed; top: 45%; left: 50%; translate: -50%; }
