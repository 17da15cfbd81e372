/* The widths are set, so that saving or refusing a budget can't move the button in the middle of a press. */
.picker { display: flex; flex-wrap: wrap; align-items: start; gap: 0.75rem }
form { width: 14rem }
button { width: 23rem; max-width: 100%; height: auto; white-space: normal }
p { align-self: center; margin: 0 }

label { display: flex; align-items: center; gap: 0.75rem }
input { width: 100%; min-width: 0 }

/* The bill has the budget. */
@media print {
  .picker { display: none }
}
