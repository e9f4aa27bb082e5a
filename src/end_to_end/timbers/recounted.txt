beam sill, recounted
outer bark
266 224 269 170 220 220 236 174 223 335 306 231 317 230 178 175 271 330 393 243
321 225 194 368 226 221 179 225 168 152 156 145 119 174 138 129 119 143 133 124
168 136 204 164 138 116 176 158 149 125 139 111 167 150 141 112 122 158 120 120
141 177 132 122 116 103 111 104 89 80 79 153 139 95 171 126 97 69 53 69
91 86 92 66 70 95 92 100 125 131
beam post, recounted
outer missing 9
474 340 264 230 297 244 193 168 185 202 283 253 179 179 130 125 132 191 168 218
185 205 258 233 170 293 174 165 144 221 198 287 125 176 144 119 326 166 149 96
151 117 90 143 126 98 128 91 82 84 96 108 87 103 86 170 143 115 93 117
123 98 113 144 89 110 144 144 117 102 160 104 102 114 120 94 112 124 70 105
93 87 83 66 141 102 73 117 95 79
beam sill, without its tenth ring
outer bark
266 224 269 170 220 220 236 174 223 306 231 317 230 178 175 271 330 393 243 321
225 194 368 226 221 179 225 168 152 156 145 119 174 138 129 119 143 133 124 168
136 204 164 138 116 176 158 149 125 139 111 167 150 141 112 122 158 120 120 141
177 132 122 116 103 111 104 89 80 79 153 139 95 171 126 97 69 53 69 91
86 92 66 70 95 92 100 125 131
beam copy
outer bark
92 88 84 87 79 116 92 87 91 115 111 95 98 109 72 96 114 124 92 88
116 87 101 107 121 103 115 112 84 113 97 90 76 73 137 104 73 121 102 88
61 67 75 90 97 90 69 94 112 111 116 137 118 82 75 91 123 97 92 95
124 68 99 124 102 93 91 73 83 121
