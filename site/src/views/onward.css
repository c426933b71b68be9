button { height: 2.9rem; padding-inline: 1.25rem; font-size: 1rem }

@media (max-width: 40rem) {
  button { width: 100% }
}
