@import "stet/look";

@palette { color: #e9b949 }

:root {
  --font-heading: "Iowan Old Style", "Palatino Linotype", Palatino, Georgia, "Liberation Serif", serif;
  --ink: #2b1b0c;
  --gold: #f2c75c;
  --lapis: #27458f;
  --faience: #35e0d0;
  --ember: #e5391f;
  --night: #12102b;
}

body { background: var(--night); }

@media (prefers-reduced-motion: reduce) {
  *, ::before, ::after { animation: none !important; transition: none !important; }
}
