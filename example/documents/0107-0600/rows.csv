document,author
110,40
