
2006449794 44053 82 2 5280
