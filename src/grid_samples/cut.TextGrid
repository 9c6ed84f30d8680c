File type = "ooTextFile"
Object class = "TextGrid"

0
3
<exists>
4
"IntervalTier"
"INT - words"
0
3
3
0
5e-2
""
5e-2
1.2
"mm"
1.2
3
""
"IntervalTier"
"INT - phones"
0
3
3
0
0.05
""
0.05
1.2
"M"
1.2
3
""
"IntervalTier"
"ANN - phone"
0
3
8
0
1.0005
""
1.0005
1.1000000000000001
"AH0"
1.1000000000000001
1.399
""
1.399
1.5
"K"
1.5
1.7
"AA1"
1.7
2
""
2
2.4004
"OW1"
2.4004
3
""
"IntervalTier"
"ANN - Word"
0
3
7
0
1.0005
""
1.0005
1.0999999999999999
"a"
1.0999999999999999
1.399
""
1.399
1.7
