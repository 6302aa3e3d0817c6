# The tiles of the winter levels. Terrains and decorations have the names that they have in summer.
terrains grass water cliff

100 ground grass grass grass grass
101 ground water grass grass grass
102 ground grass water grass grass
103 ground water water grass grass
104 ground grass grass water grass
105 ground water grass water grass
106 ground grass water water grass
107 ground water water water grass
108 ground grass grass grass water
109 ground water grass grass water
110 ground grass water grass water
111 ground water water grass water
112 ground grass grass water water
113 ground water grass water water
114 ground grass water water water
115 ground water water water water

121 ground cliff grass grass grass
122 ground grass cliff grass grass
123 ground cliff cliff grass grass
124 ground grass grass cliff grass
125 ground cliff grass cliff grass
126 ground grass cliff cliff grass
127 ground cliff cliff cliff grass
128 ground grass grass grass cliff
129 ground cliff grass grass cliff
130 ground grass cliff grass cliff
131 ground cliff cliff grass cliff
132 ground grass grass cliff cliff
133 ground cliff grass cliff cliff
134 ground grass cliff cliff cliff
135 ground cliff cliff cliff cliff

# Worn grass. It has no label in summer, so it can only be found by its summer number.
40 ground grass grass grass grass

150 decoration flowers on 100
151 decoration rock on 100
152 decoration rock on 115
153 decoration flowers on 40
160 decoration house
