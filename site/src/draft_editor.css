.paper-form { width: 100%; max-width: 48rem; margin-inline: auto }
label + small { margin-top: 0 }
.option-fields { display: grid; flex: 1; min-width: 0; gap: .4rem; grid-template-columns: 1fr 1fr auto; align-items: start }
.option-fields input { width: 100% }

@media (max-width: 40rem) {
  .option-fields { grid-template-columns: 1fr auto }
  .note { grid-row: 2 }
}
