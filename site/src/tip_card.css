.tip { gap: 0.8rem; overflow-wrap: anywhere }
.tip > :not(dialog), .tip > header h2, .week { margin-block: 0 }
.tip > header { display: flex; flex-wrap: nowrap; gap: 0.8rem; align-items: start }
.tip > header > div { flex: 1; min-width: 0 }
.contact { font-size: 0.9rem }

@media (max-width: 30rem) {
  .problem-icon { display: none }
}
