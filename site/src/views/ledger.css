.mark { white-space: nowrap }

/* On a phone each fact is a card, with no headers above it, so each line names its theory. */
.judgment { display: flex; align-items: baseline; width: 100% }
.theory { flex: 0 0 8rem; color: var(--school); line-height: 1.2 }
