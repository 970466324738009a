x,y
123,65
131,72
128,61
115,69
127,69
190,72
180,58
194,70
197,77
184,73
243,135
241,123
243,116
237,143
246,110
191,214
206,180
197,202
213,195
193,210
126,218
113,217
123,218
143,220
119,218
97,176
88,162
84,174
88,181
84,168
79,126
77,127
1,137
82,123
78,133
104,96
95,103
99,100
105,98
106,99
