.cards { display: grid; grid-template-columns: repeat(auto-fill, minmax(min(21rem, 100%), 1fr)); gap: 1rem }
.stats { grid-template-columns: repeat(4, auto); gap: 1rem }
