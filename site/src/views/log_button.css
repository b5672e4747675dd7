#log { margin: 0; white-space: pre-wrap; overflow-wrap: anywhere; user-select: all }
