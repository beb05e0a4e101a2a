@import "stet/look";

@palette { color: #e9b44c; gray: cool }

:root {
  --font-heading: "Iowan Old Style", "Palatino Linotype", Palatino, Georgia, "Liberation Serif", serif;
  --radius: 10px;

  /* Each of these colors means one thing, wherever it's used. */
  --frost: #8fe3ff; /* A tile that's really watched. */
  --candle: #f3c566; /* A tile that's safe, and the way out. */
  --guess: #c3a2ff; /* What the player suspects. */
  --alarm: #ff7480; /* Something that doesn't add up. */
  --advice: #7df0a4; /* What a hint points out. */

  --night: #0d0f1f;
  --slate: #171a31;
  --edge: #30355a;
  --marble: #efe9dc;
}

/* It's always night in the museum, so these replace the look's dark grays. */
:root:has(.app), .app.dark {
  --background: var(--night);
  --card: var(--slate);
  --popover: var(--slate);
  --muted: #232746;
  --accent: #2b3053;
  --secondary: #232746;
  --border: var(--edge);
  --muted-foreground: #a9aed2;
}

.app.dark { background: none }

body {
  background: radial-gradient(ellipse at 40% 0%, #1e2247, var(--night) 70%) fixed var(--night);
}

h1, h2, h3 { font-family: var(--font-heading); font-weight: 500; letter-spacing: 0.01em; color: var(--marble) }

button.large { width: 100%; min-height: 3rem; font-size: 1.05rem }
.instructions { color: var(--muted-foreground); font-size: 0.85rem }
