p { top: calc(50% + var(--below-wall)); }
