
2782441134 2920 11 2 2165
