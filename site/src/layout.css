.account { flex-wrap: nowrap }
.account a { display: flex; align-items: center; gap: .5rem; color: inherit; text-decoration: none }
