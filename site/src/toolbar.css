.tools { display: flex; flex-wrap: wrap; justify-content: space-between; gap: 0.4rem; margin-top: 0.8rem; }
.tools div { display: flex; gap: 0.4rem; }
button { border-color: var(--rule); background: #fffcf5; color: var(--indigo); white-space: nowrap; }
button:enabled:hover { border-color: var(--indigo); }

@media (max-width: 50rem) {
  .tools div, button { flex: auto; }
  button { min-height: 2.6rem; padding-inline: 0.5rem; }
}
