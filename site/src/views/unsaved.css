.alert p { margin: 0 }
