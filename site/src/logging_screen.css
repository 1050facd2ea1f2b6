.logging { max-width: 36rem; overflow-wrap: anywhere }
