.stats > div { border-top: 0 }
form.publisher { display: grid; grid-template-columns: minmax(0, 1fr) auto; gap: 1rem; align-items: end; max-width: none }
form.publisher > button { align-self: end; margin-bottom: 0.1rem }
textarea { min-height: 0 }

@media (max-width: 40rem) { form.publisher { grid-template-columns: minmax(0, 1fr) } }
