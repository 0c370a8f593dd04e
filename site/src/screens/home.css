.answers { display: grid; gap: 1rem }

@media (min-width: 60rem) {
  .answers { grid-template-columns: 7fr 5fr }
}
