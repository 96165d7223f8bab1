.loss-summary { max-width: 40rem }
li { justify-content: space-between; overflow-wrap: anywhere; break-inside: avoid }
.number { white-space: nowrap }
