.paper-heading { display: grid; gap: .5rem; margin-bottom: 1.5rem }
.paper-heading > * { margin: 0 }
.lead { white-space: pre-line }
.option-label { display: grid; flex: 1; min-width: 0; text-align: start; white-space: normal; overflow-wrap: anywhere }
.option-label small { font-weight: 400 }
