.sky { fill: url(#sky); }
.cloud { fill: white; opacity: 0.85; }

.facade-0 { fill: #c39a8b; }
.facade-1 { fill: #97a6ae; }
.facade-2 { fill: #d9c3a0; }
.facade-3 { fill: #ab8d93; }
.facade-4 { fill: #a5b09d; }

.front, .window, .door { stroke: #f7efe2; stroke-width: 3; stroke-linejoin: round; }
.window { fill: #6f7f8f; }
.window.lit { fill: #f9e0a4; }
.door { fill: #6d5a5e; }

.bank { fill: #a2948c; }
.stone { fill: var(--frame, #a2948c); stroke: var(--ink); stroke-width: 2.5; }
.joints { stroke-dasharray: 2 58; stroke-opacity: 0.45; }
