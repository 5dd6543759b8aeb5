# A field, with two lots along its east side.
1  0 0  100 0  100 100  0 100
2  100 0  200 0  200 40  100 40
3  100 40  200 40  200 100  100 100
# A farm with a pond in it, which was surveyed 1 too far east.
4  201 0  300 0  300 100  201 100;  240 40  260 40  250 60
5  240 40  260 40  250 60
# A lot whose corner strays onto the farm.
6  295 50  350 20  350 80
