
1448859874 12203 55 2 2471
