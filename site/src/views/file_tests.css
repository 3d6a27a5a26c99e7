h2.test-name { font-size: 1.05rem }

.link.test-name { max-width: 100%; text-align: left; text-decoration: none; white-space: pre-wrap }
.labeled { display: flex; flex-wrap: wrap; align-items: center; gap: 0.25rem 0.5rem }
