.answers, .pictures { display: grid; grid-template-columns: minmax(0, 1fr); gap: 1rem }

@media (min-width: 60rem) {
  .answers { grid-template-columns: 7fr 5fr }
  .pictures { grid-template-columns: minmax(0, 1fr) 22.5rem }
}
