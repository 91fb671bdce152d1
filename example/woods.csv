wood,kind,height,outline
Great Wood,deciduous,20,413942 264500; 413775 264647; 413570 264750; 413284 264677; 413059 264565; 413138 264417; 413327 264309; 413556 264267; 413834 264353
Beacon Plantation,evergreen,18,415901 266250; 415767 266365; 415500 266405; 415220 266380; 415152 266250; 415292 266131; 415499 266063; 415778 266148
Hanger Copse,deciduous,16,417104 265650; 417009 265771; 416859 265781; 416740 265725; 416735 265589; 416854 265475; 417011 265529
Fox Covert,evergreen,15,416507 263800; 416414 263982; 416207 263955; 416107 263800; 416180 263661; 416389 263656
Long Spinney,deciduous,17,414350 265130; 415150 264860; 415160 264890; 414360 265160
Church Limes,deciduous,18,414450 265790; 415050 265640; 415056 265662; 414456 265812
Mill Poplars,deciduous,22,412700 265330; 413250 265400; 413248 265420; 412698 265350
North Holt,deciduous,19,414516 267000; 414455 267112; 414257 267149; 414094 267070; 414046 266927; 414246 266840; 414459 266898
