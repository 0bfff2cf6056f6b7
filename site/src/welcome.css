.welcome { display: grid; min-height: 100dvh; padding: 0 }

.pitch {
  display: flex;
  flex-direction: column;
  gap: 0.75rem;
  padding: 2rem 1.5rem 0;
  background: var(--navy);
  color: #fff;
}
.pitch > :global(svg):first-child { width: 2.5rem; height: 2.5rem; color: var(--warning-mark) }
.pitch h1 { margin: 0; font-size: clamp(1.75rem, 4vw, 2.75rem) }
.pitch p { max-width: 28rem; margin: 0; color: #c5d2e4; font-size: 1.125rem }

.skyline { width: 100%; margin-top: auto; fill: var(--warning-mark) }
.buildings { fill: #28446b }
.masts { stroke: #b4c3d8; stroke-width: 2 }
.hops { fill: none; stroke: var(--warning-mark); stroke-width: 1.5; stroke-dasharray: 4 5 }

.door { display: grid; gap: 1rem; align-content: center; padding: 2rem 1.5rem }
.door > p { max-width: 24rem; margin: 0 auto; text-align: center }

@media (min-width: 50rem) {
  .welcome { grid-template-columns: 1fr 1fr }
  .pitch { padding: 18dvh 3.5rem 0 }
}
