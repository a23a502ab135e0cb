.merger { width: 28rem }
