.due-warning { margin: 0; overflow-wrap: anywhere }
