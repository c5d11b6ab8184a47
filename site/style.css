@import "stet/look";
@palette { color: #f0b95a; gray: cool }

html, body { margin: 0; height: 100%; overflow: hidden; background: #0b1220; }
canvas { position: fixed; inset: 0; width: 100%; height: 100%; touch-action: none; }
.alert { position: fixed; inset: 50% auto auto 50%; translate: -50% -50%; }
