.family-field :global(input) { width: 100% }
