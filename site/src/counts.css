.stepper { display: grid; grid-template-columns: auto 5.5rem auto; gap: .375rem; flex: none }
.stepper input { text-align: center; font-size: 1.125rem; font-weight: 600 }
