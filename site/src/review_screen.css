.stats > div { border-top: 0 }
form.publisher { display: grid; grid-template-columns: minmax(0, 1fr); grid-auto-flow: column; gap: 1rem; align-items: end; max-width: none }
form.publisher > button { align-self: end; margin-bottom: 0.1rem }
.upcoming { display: flex; flex-wrap: wrap; align-items: center; gap: 0.5rem 1rem }
.upcoming p { flex: 1 1 20rem; max-width: none; margin: 0 }
textarea { min-height: 0 }

@media (max-width: 40rem) { form.publisher { grid-auto-flow: row } }
