.finder { display: grid; grid-template-columns: minmax(0, 1fr) 24rem; gap: 1.75rem; align-items: start }
.finder > aside { position: sticky; top: 4.5rem }
.lookup { flex-wrap: nowrap; align-items: start }
.pickers { display: grid; grid-template-columns: repeat(4, minmax(0, 1fr)); gap: 1.25rem 0.75rem }
.jump { display: none }

@media (max-width: 68rem) { .pickers { grid-template-columns: repeat(2, minmax(0, 1fr)) } }
@media (max-width: 48rem) {
  .finder { grid-template-columns: minmax(0, 1fr) }
  .finder > aside { position: static }
  .jump { position: sticky; bottom: 4.25rem; display: flex; grid-column: 1 / -1 }
}
