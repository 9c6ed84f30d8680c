File type = "ooTextFile"
Object class = "TextGrid"

xmin = 0.000 
xmax = 2.000 
tiers? <exists> 
size = 5 
item []: 
    item [1]:
        class = "IntervalTier" 
        name = "ANN - utterances" 
        xmin = 0.000 
        xmax = 2.000 
        intervals: size = 2 
        intervals [1]:
            xmin = 0.000 
            xmax = 1.000 
            text = "" 
        intervals [2]:
            xmin = 1.000 
            xmax = 2.000 
            text = "say ""é""" 
    item [2]:
        class = "IntervalTier" 
        name = "ANN - words" 
        xmin = 0.000 
        xmax = 2.000 
        intervals: size = 3 
        intervals [1]:
            xmin = 0.000 
            xmax = 1.000 
            text = "" 
        intervals [2]:
            xmin = 1.000 
            xmax = 1.600 
            text = "say" 
        intervals [3]:
            xmin = 1.600 
            xmax = 2.000 
            text = "<none>" 
    item [3]:
        class = "IntervalTier" 
        name = "ANN - sounds" 
        xmin = 0.000 
        xmax = 2.000 
        intervals: size = 4 
        intervals [1]:
            xmin = 0.000 
            xmax = 1.000 
            text = "" 
        intervals [2]:
            xmin = 1.000 
            xmax = 1.300 
            text = "s" 
        intervals [3]:
            xmin = 1.300 
            xmax = 1.600 
            text = "eɪ" 
        intervals [4]:
            xmin = 1.600 
            xmax = 2.000 
            text = "" 
    item [4]:
        class = "IntervalTier" 
        name = "ANN - translations" 
        xmin = 0.000 
        xmax = 2.000 
        intervals: size = 2 
        intervals [1]:
            xmin = 0.000 
            xmax = 1.000 
            text = "" 
        intervals [2]:
            xmin = 1.000 
            xmax = 2.000 
            text = "dis é" 
    item [5]:
        class = "TextTier" 
        name = "ANN - unmeasured" 
        xmin = 0.000 
        xmax = 2.000 
        points: size = 1 
        points [1]:
            number = 1.300 
            mark = "~" 
