h2.test-name { font-size: 1.05rem }

.link.test-name { text-align: left; text-decoration: none; white-space: pre-wrap }
.labels { display: flex; flex-wrap: wrap; gap: 0.25rem }
