.summary { flex: 1 1 14rem }
.on-offer { font-weight: 600 }
details { border: 0 }
