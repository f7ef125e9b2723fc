
3834397874 3008 14 2 2165
