
2645838701 2632 10 2 2115
