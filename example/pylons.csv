route,pylon,east,north,height
North,N1,412150,267200,50
North,N2,412520,267226,46.5
North,N3,412890,267252,46.5
North,N4,413260,267278,46.5
North,N5,413630,267304,46.5
North,N6,414000,267330,50
North,N7,414340,267290,46.5
North,N8,414680,267250,46.5
North,N9,415020,267210,46.5
North,N10,415360,267170,46.5
North,N11,415700,267130,50
North,N12,416130,267170,46.5
North,N13,416560,267210,46.5
North,N14,416990,267250,46.5
North,N15,417420,267290,46.5
North,N16,417850,267330,50
Valley,V1,412150,264950,35
Valley,V2,412520,264970,35
Valley,V3,412890,264990,35
Valley,V4,413260,265010,35
Valley,V5,413630,265030,35
Valley,V6,414000,265050,35
Valley,V7,414380,264970,35
Valley,V8,414760,264890,35
Valley,V9,415140,264810,35
Valley,V10,415520,264730,35
Valley,V11,415900,264650,35
Valley,V12,416290,264810,35
Valley,V13,416680,264970,35
Valley,V14,417070,265130,35
Valley,V15,417460,265290,35
Valley,V16,417850,265450,35
South,S1,412150,263280,50
South,S2,412640,263270,46.5
South,S3,413130,263260,46.5
South,S4,413620,263250,46.5
South,S5,414110,263240,46.5
South,S6,414600,263230,50
South,S7,414920,263224,46.5
South,S8,415240,263218,46.5
South,S9,415560,263212,46.5
South,S10,415880,263206,46.5
South,S11,416200,263200,50
South,S12,416530,263256,46.5
South,S13,416860,263312,46.5
South,S14,417190,263368,46.5
South,S15,417520,263424,46.5
South,S16,417850,263480,50
