.switch { color: var(--muted-foreground); font-weight: 400; white-space: normal }
.past { color: var(--owed); white-space: nowrap }
