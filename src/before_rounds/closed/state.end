
4118533220 3228 12 2 1753
