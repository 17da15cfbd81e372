.switch { color: var(--muted-foreground); font-weight: 400; white-space: normal }
.past { color: var(--owed); white-space: nowrap }

form { display: flex; flex-direction: row; align-items: end; gap: 0.4rem }
form button { align-self: end }
