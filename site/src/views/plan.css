ol, ul { margin: 0; list-style: none }
.stages { padding: 0; counter-reset: stage }
.stage { position: relative; margin: 0 0 0 1rem; padding: 0 0 1.5rem 1.6rem; border-left: 2px solid var(--accent) }
.stage:last-child { padding-bottom: 0; border-color: transparent }
.stage h3 { margin-bottom: 0.6rem; font-size: 1.1rem; line-height: 2rem; break-after: avoid }

.stage::before {
  content: counter(stage);
  counter-increment: stage;
  position: absolute;
  left: calc(-1rem - 1px);
  width: 2rem;
  border-radius: 50%;
  font-weight: 600;
  line-height: 2rem;
  text-align: center;
  background: var(--primary);
  color: var(--primary-foreground);
  print-color-adjust: exact;
}

.caution { display: flex; flex-wrap: wrap; align-items: center; gap: 0.5rem 1rem; padding: 0.75rem 1rem; border-radius: 0.8rem; background: var(--possible-wash) }
.caution span { flex: 1 1 16rem }

progress { display: block; width: 100%; margin-bottom: 0.35rem }
