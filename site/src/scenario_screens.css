.editor { gap: 2rem; max-width: none }
footer { position: sticky; bottom: 0; justify-content: start; padding-block: .75rem; border-top: 1px solid var(--border); background: var(--background) }

@media (max-width: 50rem) {
  footer { position: static }
}
