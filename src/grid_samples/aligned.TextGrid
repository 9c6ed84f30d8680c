File type = "ooTextFile"
Object class = "TextGrid"

xmin = 0 
xmax = 3 
tiers? <exists> 
size = 4 
item []: 
    item [1]:
        class = "IntervalTier" 
        name = "INT - words" 
        xmin = 0 
        xmax = 3 
        intervals: size = 3 
        intervals [1]:
            xmin = 0 
            xmax = 5e-2 
            text = "" 
        intervals [2]:
            xmin = 5e-2 
            xmax = 1.2 
            text = "mm" 
        intervals [3]:
            xmin = 1.2 
            xmax = 3 
            text = "" 
    item [2]:
        class = "IntervalTier" 
        name = "INT - phones" 
        xmin = 0 
        xmax = 3 
        intervals: size = 3 
        intervals [1]:
            xmin = 0 
            xmax = 0.05 
            text = "" 
        intervals [2]:
            xmin = 0.05 
            xmax = 1.2 
            text = "M" 
        intervals [3]:
            xmin = 1.2 
            xmax = 3 
            text = "" 
    item [3]:
        class = "IntervalTier" 
        name = "ANN - phone" 
        xmin = 0 
        xmax = 3 
        intervals: size = 8 
        intervals [1]:
            xmin = 0 
            xmax = 1.0005 
            text = "" 
        intervals [2]:
            xmin = 1.0005 
            xmax = 1.1000000000000001 
            text = "AH0" 
        intervals [3]:
            xmin = 1.1000000000000001 
            xmax = 1.399 
            text = "" 
        intervals [4]:
            xmin = 1.399 
            xmax = 1.5 
            text = "K" 
        intervals [5]:
            xmin = 1.5 
            xmax = 1.7 
            text = "AA1" 
        intervals [6]:
            xmin = 1.7 
            xmax = 2 
            text = "" 
        intervals [7]:
            xmin = 2 
            xmax = 2.4004 
            text = "OW1" 
        intervals [8]:
            xmin = 2.4004 
            xmax = 3 
            text = "" 
    item [4]:
        class = "IntervalTier" 
        name = "ANN - Word" 
        xmin = 0 
        xmax = 3 
        intervals: size = 7 
        intervals [1]:
            xmin = 0 
            xmax = 1.0005 
            text = "" 
        intervals [2]:
            xmin = 1.0005 
            xmax = 1.0999999999999999 
            text = "a" 
        intervals [3]:
            xmin = 1.0999999999999999 
            xmax = 1.399 
            text = "" 
        intervals [4]:
            xmin = 1.399 
            xmax = 1.7 
            text = "car" 
        intervals [5]:
            xmin = 1.7 
            xmax = 2 
            text = "" 
        intervals [6]:
            xmin = 2 
            xmax = 2.4 
            text = "oh" 
        intervals [7]:
            xmin = 2.4 
            xmax = 3 
            text = "" 
