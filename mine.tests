expect number_line([30, 99, 70, 98], [70, 30]) == [1, 2, 0, 2]
