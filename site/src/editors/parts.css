.row-buttons { display: flex; justify-content: end }
.row-buttons button { margin: -0.3rem 0 }
