h1 { font-size: clamp(2.4rem, 6vw, 4.2rem); line-height: 0.98; letter-spacing: -0.035em }
h1 span { display: block; color: var(--yellow) }
.pitch { max-width: 29rem; font-size: clamp(1rem, 2vw, 1.15rem); line-height: 1.45 }
button { text-shadow: none }

.rank { display: grid; gap: 1.5rem; max-width: 70rem; margin-inline: auto; padding: 1rem 1rem 3rem }

ol {
  display: grid;
  grid-template-columns: repeat(auto-fit, minmax(min(100%, 16rem), 1fr));
  gap: 1rem 1.5rem;
  margin: 0;
  padding: 0;
  list-style: none;
}
li { position: relative; margin: 0; padding-left: 2.6rem }
li::before {
  content: counter(list-item);
  position: absolute;
  left: 0;
  width: 1.9rem;
  border-radius: 50%;
  background: var(--yellow);
  color: var(--ink);
  font-weight: 800;
  line-height: 1.9rem;
  text-align: center;
}
li h2 { font-size: 1.1rem; line-height: 1.9rem }
li p { color: var(--faint); font-size: 0.95rem }
