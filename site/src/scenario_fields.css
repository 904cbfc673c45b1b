section { display: grid; grid-template-columns: 15rem minmax(0, 1fr); gap: 1rem 2.5rem; align-items: start }
hgroup { position: sticky; top: 5rem; display: grid; gap: .4rem }
.title-fields { display: grid; grid-template-columns: minmax(0, 1fr) 9rem; gap: 1rem }
.cause-fields { display: grid; grid-template-columns: minmax(0, 1fr) auto auto; gap: .75rem; align-items: center }
.cause-fields > div > input { width: 100% }
.check-fields { display: grid; grid-template-columns: minmax(0, 1fr) 10rem 6rem; gap: 1rem; align-items: start }
.update-fields { display: grid; grid-template-columns: 6rem minmax(0, 1fr) auto; gap: 1rem; align-items: start }
.add-row { align-self: start; justify-self: start }

@media (max-width: 50rem) {
  section, .title-fields { grid-template-columns: minmax(0, 1fr) }
  hgroup { position: static }
  .check-fields { grid-template-columns: minmax(0, 1fr) 6rem }
  .check-fields > :global(:first-child) { grid-column: 1 / -1 }
  .update-fields { grid-template-columns: 6rem minmax(0, 1fr); justify-items: end }
  .update-fields > :nth-last-child(2) { order: 1; grid-column: 1 / -1; justify-self: stretch }
}
