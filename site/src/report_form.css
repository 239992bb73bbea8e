form { gap: 0.8rem }
