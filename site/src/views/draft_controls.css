button.small { padding-inline: 7px; }
button.put-up:not([aria-disabled="true"]) { border-color: var(--barn); background: var(--barn); color: white; }

/* The columns don't follow the words, so no button moves as the counts change. */
.districts { display: grid; grid-template-columns: repeat(auto-fill, minmax(9.8rem, 1fr)); gap: 4px; }
.district { justify-content: space-between; gap: 0; font-weight: 400; white-space: nowrap; }
.district[aria-pressed="true"] { border-color: var(--barn); background: #f8e39a; box-shadow: 0 0 0 1px var(--barn); color: var(--ink); }
.district :global(.tick) { color: #23692f; stroke-width: 3.5; }
