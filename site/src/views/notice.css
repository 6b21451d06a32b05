/* It sticks, since a reload may open the page partway down. */
.unread { position: sticky; top: 0; z-index: 3; display: flex; align-items: center; gap: .8rem; margin: 0; border-radius: 0; background: var(--patched-wash); color: var(--ink); line-height: 1.3 }
p { flex: 1 }
