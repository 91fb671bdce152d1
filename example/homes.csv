home,east,north,eye
1 Church Street,414480,265515,
2 Church Street,414542,265583,
3 Church Street,414604,265471,
4 Church Street,414666,265539,
5 Church Street,414728,265427,
6 Church Street,414790,265495,
7 Church Street,414852,265383,
8 Church Street,414914,265451,
9 Church Street,414976,265339,
10 Church Street,415038,265407,
1 Mill Lane,412820,265590,
2 Mill Lane,412905,265672,
3 Mill Lane,412990,265614,
4 Mill Lane,413075,265696,
5 Mill Lane,413160,265638,
1 Eastend,417150,264850,
2 Eastend,417220,264905,
3 Eastend,417290,264883,
4 Eastend,417360,265015,
5 Eastend,417430,264916,
The Old Rectory,414760,265290,4.5
Beacon Farm,416200,266900,
High Barn,414050,263620,
Keeper's Cottage,414080,264640,
Southfield Farm,415850,263450,
Holt House,412600,266250,4.5
