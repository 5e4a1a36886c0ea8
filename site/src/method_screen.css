.stages, .camps { --column-width: 15rem; --gap: 1.25rem; align-items: stretch }
.camps span { font-weight: 400 }
