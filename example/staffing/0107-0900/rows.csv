employee,branch
40,7
45,7
47,9
