.setup { max-width: none }
