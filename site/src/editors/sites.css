.supply { gap: 0.3rem; padding-top: 0.3rem }

.supplies { display: grid; grid-template-columns: repeat(auto-fit, minmax(12rem, 1fr)); align-items: start; gap: 1rem 2.5rem }
fieldset { display: grid; gap: 0.25rem }
fieldset label { display: flex; justify-content: space-between; align-items: center }
fieldset input { width: 5rem; min-height: 1.9rem; padding-block: 0; text-align: end }
output { font-weight: 700; text-align: end }
