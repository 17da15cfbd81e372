form { display: flex; flex-flow: row wrap; align-items: start; gap: 0.75rem 1.5rem; max-width: none }

.budget { display: grid; grid-template-columns: minmax(0, 14rem) auto; align-items: start; gap: 0.4rem }
.budget button { grid-area: 1 / 2 }
label { display: flex; align-items: center; gap: 0.75rem }
input { width: 100%; min-width: 0 }

.pick { max-width: 100%; height: auto; white-space: normal }
p { align-self: center; margin: 0 }

/* The bill has the budget. */
@media print {
  form { display: none }
}
