.latest { flex-wrap: nowrap; justify-content: space-between }
.latest p { overflow-wrap: anywhere }
.latest button { flex: none; min-height: 2.75rem }
