.last-rota p { margin: 0 }
