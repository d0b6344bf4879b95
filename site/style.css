@import "stet/look";

@palette { color: #ffc629; gray: cool }

:root {
  color-scheme: dark;
  --radius: 12px;
  --font-size: 1rem;
  --night: #151a2b;
  --panel: #1f263c;
  --raised: #2d3654;
  --chalk: #f6f1e4;
  --faint: #aeb6cf;
  --ink: #1b1d26;
  --yellow: #ffc629;
  --good: #74e09a;
  --sums: #ff9466;
  --memory: #5fd0f0;
}

body, .dark { background: var(--night); color: var(--chalk) }
h1, h2, h3, p { margin: 0 }
h1, h2 { font-weight: 800; letter-spacing: -0.02em }
h2 { font-size: 1.4rem }
.muted { color: var(--faint) }

button { touch-action: manipulation }
button:where(:not(.ghost, .plain, .link)) { background: var(--raised); color: var(--chalk) }
button:where(:not(.plain, .link, :disabled)):hover { background: #3c4770 }
button.primary { background: var(--yellow); color: var(--ink); font-weight: 700 }
button.primary:hover { background: #ffd65c }
button.large { min-height: 3.1rem; padding-inline: 1.4rem; font-size: 1.1rem }

.sheet { display: grid; align-content: start; gap: 1rem; padding: 1.25rem; border-radius: 20px; background: var(--panel) }
.sheet h2 { font-size: 1.15rem }

/* Whatever belongs to one skill has that skill's color, on every screen. */
.tone-sums { --tone: var(--sums) }
.tone-memory { --tone: var(--memory) }
.tone-good { --tone: var(--good) }
.tone-none { --tone: var(--faint) }

@media (prefers-reduced-motion: reduce) {
  *, ::before, ::after { animation: none !important; transition: none !important }
}

/* The colors of South Africa's banknotes. */
.note-10 { --note: #2c7d49 }
.note-20 { --note: #8f5f33 }
.note-50 { --note: #c93a52 }
.note-100 { --note: #2f6fc4 }
.note-200 { --note: #c2570c }
