employee,branch
40,7
