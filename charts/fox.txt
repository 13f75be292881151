title: Sitting fox

O = #e8762c Fox orange
R = #a8431c Rust
W = #fffaf0 Snow
K = #33241f Bark
G = #5d8a45 Moss
Y = #e9b62f Gold

.KK.............KK...........
.KKK...........KKK.....Y.....
.KRKO.........OKRK....YYY....
.ORROO.......OORRO.....Y.....
.ORWROO.....OORWRO.........Y.
.ORROOOOOOOOOOORRO...........
.OOOOOOOOOOOOOOOOO...........
.OOOOOOOOOOOOOOOOO........W..
OOOOOOOOOOOOOOOOOOO......WW..
OOOOOKOOOOOOOKOOOOO.....WWWW.
OWWWOKOOOOOOOKOWWWO....WWWWW.
WWWWWWWOOOOOWWWWWWW...WWWWWWW
.WWWWWWWOOOWWWWWWW....WWWWWWW
..WWWWWWKKKWWWWWW....OWWOWWOW
....WWWWWKWWWWW......OOOOOOOO
.....RRWWWWWRR......OOOOOOOOO
.....ORRRRRRRO......OOOOOOOOO
....OOOWWWWWOOO.....OOOOOOOOR
....OOOWWWWWOOO.....OOOOOOOOR
...OOOOWWWWWOOOO....OOOOOOOR.
...OOOOOWWWOOOOO....OOOOOOOR.
..OOROOOWWWOOOROO..OOOOOOORR.
..OOOROOOWOOOROOO..OOOOOOORR.
.OOOOROOROROOROOOOROOOOOORR..
.OOOORKKRORKKROOOOROOOOORR...
.OOOORKKRRRKKROOOOROOORRR.G..
..OOORKKRRRKKROOORRRRRR...G..
G.KKKKKK...KKKKKK....G...GGG.
GGGGGGGGGGGGGGGGGGGGGGGGGGGGG
