branch,name
7,Sendai
