/* A spell's label can be long. */
.pairs :global(:is(.row-link, .badge)) { white-space: normal }
