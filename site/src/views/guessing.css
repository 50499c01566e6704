input { flex: none; width: 7rem }
