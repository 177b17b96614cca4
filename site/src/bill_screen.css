.paper { gap: 1rem; padding: clamp(.8rem, 3vw, 2rem) }
.paper h2 { font-size: 1.6rem }

.when { display: block }

.total {
  display: flex;
  align-items: baseline;
  justify-content: space-between;
  padding-top: .6rem;
  border-top: 2px solid var(--foreground);
}

.total b { font-size: 1.8rem; font-variant-numeric: tabular-nums }

.map { --drawing-height: 14rem; margin: 0; break-inside: avoid; text-align: center }
.map b { color: #1d1b19; font-size: .9rem; line-height: 1; white-space: nowrap }
.map :global(.below b) { color: inherit }

@media screen { .on-paper { display: none } }

@media print {
  .paper { padding: 0; border: 0 }
  .aside, .on-screen { display: none }
}
