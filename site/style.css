@import "stet/look";
@palette { color: #8fb35a }

html, body { margin: 0; background: #0c1410; }
main { display: grid; height: 100dvh; }

.forest { position: relative; overflow: hidden; }
.forest canvas { position: absolute; inset: 0; width: 100%; height: 100%; touch-action: none; }
.forest .alert { position: absolute; inset: 40% 1rem auto; }
