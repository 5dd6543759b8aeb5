1  0 0  4 0  0 4
2  -1 4  4 4  0 8
1  4 0  4 4  0 4
3  0 0  4 4  4 0  0 4
4  0 0  4 4
5  0 0  4 0  4 1000000000000000001
6  0 0  4 0  4
7  0 0  4 0  4 4.5

8  4 0  4 4  0 4
