.stars { color: #8f7d58; white-space: nowrap; line-height: 1 }
.earned { color: #c98500 }
