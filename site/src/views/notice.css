/* They stick, since a reload may open the page partway down, and lie over a pinned picture. */
.notices { position: sticky; top: 0; z-index: 4 }
.alert { display: flex; align-items: center; gap: .8rem; margin: 0; border-radius: 0; background: var(--patched-wash); color: var(--ink); line-height: 1.3 }
p { flex: 1 }

@media (max-width: 62rem) {
  .notices { top: var(--banner-height) }
}
