.words { flex: 1 1 14rem }
.count { flex: none; width: 6rem }
