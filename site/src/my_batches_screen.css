.claims { --about-width: 18rem; max-width: 48rem; overflow-wrap: anywhere }
.note { white-space: pre-line }
