# The tiles of the summer levels.
terrains grass water cliff

# Each ground tile's corners: top left, top right, bottom left, bottom right.
0  ground grass grass grass grass
1  ground water grass grass grass
2  ground grass water grass grass
3  ground water water grass grass
4  ground grass grass water grass
5  ground water grass water grass
6  ground grass water water grass
7  ground water water water grass
8  ground grass grass grass water
9  ground water grass grass water
10 ground grass water grass water
11 ground water water grass water
12 ground grass grass water water
13 ground water grass water water
14 ground grass water water water
15 ground water water water water

21 ground cliff grass grass grass
22 ground grass cliff grass grass
23 ground cliff cliff grass grass
24 ground grass grass cliff grass
25 ground cliff grass cliff grass
26 ground grass cliff cliff grass
27 ground cliff cliff cliff grass
28 ground grass grass grass cliff
29 ground cliff grass grass cliff
30 ground grass cliff grass cliff
31 ground cliff cliff grass cliff
32 ground grass grass cliff cliff
33 ground cliff grass cliff cliff
34 ground grass cliff cliff cliff
35 ground cliff cliff cliff cliff

# Worn grass. The editor never chooses it, because tile 0 comes first.
40 ground grass grass grass grass

# Decorations that were drawn onto a ground tile.
50 decoration flowers on 0
51 decoration rock on 0
52 decoration rock on 15
53 decoration flowers on 40

# A decoration that fills its cell.
60 decoration house
