p { margin: 0 }
.drawing { display: grid; container-type: inline-size }
.controls { display: flex; align-items: center; gap: .75rem }
.controls input { flex: 1; min-width: 0; max-width: none }
.caption { display: grid; gap: .3rem }
.link { text-align: start; white-space: normal; text-decoration: none }
.link[aria-current] { font-weight: 700 }
