h2 { margin: 0 0 1rem; font-size: 1.2rem }
.rule { margin-top: 0.9rem; padding-left: 0.9rem; border-left: 4px solid var(--sign-yellow) }
.rule h3 { margin: 0; font-size: 1rem }
.rule p { margin: 0.1rem 0 0; font-size: 0.95rem }
.footnote { margin: 0.75rem 0 0 }

@media (max-width: 40rem) {
  .panel :global(:is(th, td)) { padding-inline: 0.4rem; font-size: 0.8rem }
}
