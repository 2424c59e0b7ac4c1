@import "stet/look";

@palette { color: #f2b63c; gray: cool }

html, body { height: 100%; overflow: hidden; }
main { position: fixed; inset: 0; display: flex; flex-direction: column; background: #101a22; }

.attic { position: relative; flex: 1; min-height: 0; }
canvas { position: absolute; inset: 0; width: 100%; height: 100%; touch-action: none; }
.no-gpu { position: absolute; inset: 40% 1rem auto; text-align: center; }
