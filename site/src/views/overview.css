.marquee {
  display: flex;
  flex-wrap: wrap;
  align-items: center;
  justify-content: space-between;
  gap: 1.5rem 3rem;
  padding: clamp(1.25rem, 3vw, 2.25rem);
  border-radius: calc(var(--radius) * 1.5);
  /* The stripes are a curtain's folds, and the glow is a spotlight on it. */
  background:
    radial-gradient(60% 140% at 22% 0, #c8465a55, transparent),
    repeating-linear-gradient(90deg, #0000 0, #0004 1.4rem, #0000 3.2rem),
    var(--curtain);
  color: #f0dcd6;
  print-color-adjust: exact;
}

.marquee h1 { margin-block: .4rem; color: #fff8ec; font-size: clamp(1.9rem, 4vw, 2.9rem) }
.marquee .eyebrow, dd { color: #ecc877 }
dl { display: flex; gap: 2.25rem; margin: 0 }
dl div { display: flex; flex-direction: column-reverse; text-align: center }
dt { color: inherit; font-size: .85rem }
dd { margin: 0; font: 600 2.8rem / 1.1 var(--font-heading) }
.sample { margin-top: .3rem }
.sample a { color: #ecc877 }
.eyebrow span { display: inline-block }
