.sparkline { display: flex; align-items: end; gap: 2px; height: 1.2rem }
.sparkline span { width: 6px; border-radius: 1px; background: var(--chart-1); opacity: 0.6 }

.link.test-name { text-align: left; text-decoration: none; white-space: pre-wrap }

.add-test { display: flex; flex-flow: row nowrap; gap: 0.4rem }
.add-test input { min-width: 0 }
