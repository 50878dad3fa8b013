
2521570732 32065 60 2 5192
