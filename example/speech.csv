start,end,speaker
1.0,2.9,Tola
3.1,4.6,Musa
8.1,10.4,Tola
12.0,14.0,Musa
17.0,18.2,Tola
21.0,23.0,Musa
