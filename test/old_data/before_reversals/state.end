
2490098722 2218 8 2 1879
