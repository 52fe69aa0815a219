form { max-width: none }
textarea { max-width: none }
footer { margin: 0; padding: 0; border: 0 }
