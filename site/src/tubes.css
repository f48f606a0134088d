.rack { fill: #0a2447dd; stroke: var(--faded); }
