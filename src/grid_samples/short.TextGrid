File type = "ooTextFile"
Object class = "TextGrid"

0
2.5
<exists>
6
"IntervalTier"
"utterances"
0
2.5
3
0
1
""
1
2
"say ""é"""
2
2.5
""
"IntervalTier"
"words"
0
2.5
4
0
1
""
1
1.6
"say"
1.6
2
"<none>"
2
2.5
""
"IntervalTier"
"sounds"
0
2.5
4
0
1
""
1
1.1
"s"
1.1
1.6
"eɪ"
1.6
2.5
""
"IntervalTier"
"translations"
0
2.5
3
0
1
""
1
2
"dis é"
2
2.5
""
"TextTier"
"unmeasured"
0
2.5
2
1.1
"~"
1.5
"~"
"IntervalTier"
"style"
0
2.5
1
0
2.5
"casual"
