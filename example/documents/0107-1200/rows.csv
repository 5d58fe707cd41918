document,author
110,40
120,45
