.claims { max-width: 48rem; overflow-wrap: anywhere }
.note { white-space: pre-line }
