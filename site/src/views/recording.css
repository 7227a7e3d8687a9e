.latest { flex-wrap: nowrap }
.latest p { overflow-wrap: anywhere }
.latest button { flex: none; min-height: 2.75rem }
