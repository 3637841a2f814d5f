h1 { overflow-wrap: anywhere }
.class-code { color: var(--foreground); font: 700 1.15rem ui-monospace, monospace; letter-spacing: .12em; user-select: all }
