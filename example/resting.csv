x,y
132,134
133,131
128,131
141,134
140,133
136,133
124,135
137,134
124,125
129,130
136,132
137,129
136,134
130,139
137,137
130,129
132,132
138,133
131,128
131,137
