title: Sitting fox with whiskers

O = #e8762c Fox orange
R = #a8431c Rust
W = #fffaf0 Snow
K = #33241f Bark
G = #5d8a45 Moss
Y = #e9b62f Gold

.KK.............KK...........
.KKK...........KKK.....Y.....
.KRKO.........OKRK....YYY....
.ORROO.......OORRO.....Y.....
.ORWROO.....OORWRO.........Y.
.ORROOOOOOOOOOORRO...........
.OOOOOOOOOOOOOOOOO...........
.OOOOOOOOOOOOOOOOO........W..
OOOOOOOOOOOOOOOOOOO......WW..
OOOOOKOOOOOOOKOOOOO.....WWWW.
OWWWOKOOOOOOOKOWWWO....WWWWW.
WWWWWWWOOOOOWWWWWWW...WWWWWWW
.WWWWWWWOOOWWWWWWW....WWWWWWW
..WWWWWWKKKWWWWWW....OWWOWWOW
....WWWWWKWWWWW......OOOOOOOO
.....RRWWWWWRR......OOOOOOOOO
.....ORRRRRRRO......OOOOOOOOO
....OOOWWWWWOOO.....OOOOOOOOR
....OOOWWWWWOOO.....OOOOOOOOR
...OOOOWWWWWOOOO....OOOOOOOR.
...OOOOOWWWOOOOO....OOOOOOOR.
..OOROOOWWWOOOROO..OOOOOOORR.
..OOOROOOWOOOROOO..OOOOOOORR.
.OOOOROOROROOROOOOROOOOOORR..
.OOOORKKRORKKROOOOROOOOORR...
.OOOORKKRRRKKROOOOROOORRR.G..
..OOORKKRRRKKROOORRRRRR...G..
G.KKKKKK...KKKKKK....G...GGG.
GGGGGGGGGGGGGGGGGGGGGGGGGGGGG

backstitch K: 1,0 3,0 3,1 4,1 4,2 5,2 5,3 6,3 6,4 7,4 7,5 12,5 12,4 13,4
backstitch K: 13,4 13,3 14,3 14,2 15,2 15,1 16,1 16,0 18,0 18,8 19,8 19,12 18,12 18,13
backstitch K: 18,13 17,13 17,14 15,14 15,15 14,15 14,17 15,17 15,19 16,19 16,21 17,21 17,23 19,23
backstitch K: 19,23 19,21 20,21 20,15 21,15 21,13 22,13 22,11 23,11 23,10 24,10 24,9 25,9 25,8
backstitch K: 25,8 26,8 26,7 27,7 27,9 28,9 28,11 29,11 29,19 28,19 28,23 27,23 27,24 26,24
backstitch K: 26,24 26,25 25,25 25,26 23,26 23,27 17,27 17,28 11,28 11,27 8,27 8,28 2,28 2,26
backstitch K: 2,26 1,26 1,23 2,23 2,21 3,21 3,19 4,19 4,17 5,17 5,15 4,15 4,14 2,14
backstitch K: 2,14 2,13 1,13 1,12 0,12 0,8 1,8 1,0

backstitch K: 7,13 3,11
backstitch K: 7,13 2,12
backstitch K: 7,13 4,14
backstitch K: 12,13 16,11
backstitch K: 12,13 17,12
backstitch K: 12,13 15,14
