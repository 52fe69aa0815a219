p { margin-block: 1rem }
