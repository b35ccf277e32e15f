.stars { color: #d9cba9; white-space: nowrap; line-height: 1 }
.earned { color: #c98500 }
