.page {
  position: relative;
  isolation: isolate;
  display: grid;
  grid-template: auto 1fr / minmax(0, 1fr);
  min-height: 100dvh;
  background: var(--night);
}

main {
  display: grid;
  grid-template-columns: minmax(0, 1fr) clamp(320px, 31vw, 410px);
  gap: 24px;
  width: min(100%, 1380px);
  margin-inline: auto;
  padding: 8px 24px 28px;
}

.site {
  container-type: inline-size;
  align-self: end;
}

aside {
  display: flex;
  flex-direction: column;
  justify-content: end;
  gap: 10px;
}

.figure { width: min(100%, 46dvh); margin-inline: auto; }

@media (max-width: 860px) {
  main {
    grid-template: auto 1fr / minmax(0, 1fr);
    gap: 10px;
    padding: 0 4px 16px;
  }
  aside { justify-content: start; width: min(100%, 560px); margin-inline: auto; }
  .figure { width: 240px; }
}
