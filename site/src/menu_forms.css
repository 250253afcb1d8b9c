.new-menu { display: grid; grid-template-columns: minmax(0, 1fr) 5.5rem auto; align-items: end; gap: .5rem; max-width: 34rem }
.new-menu button { align-self: end }
