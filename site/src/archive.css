.archive { width: 33rem }
