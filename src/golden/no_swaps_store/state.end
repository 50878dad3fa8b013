
2766451261 42223 78 2 5353
