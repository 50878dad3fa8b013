
2135730597 8995 11 2 5495
