beam sill
outer bark
290 255 208 204 220 239 359 467 323 196 453 310 126 152 160 234 139 232 320 181
172 196 205 262 335 248 138 120 121 163 199 273 224 274 176 168 158 256 125 197
293 215 226 190 175 151 168 179 126 120 103 92 127 159 196 117 189 92 96 100
99 112 83 130 142 99 121 117 210 135 84 176 90 95 139 137 150 126 131 94
83 93 53 117
beam peg
outer bark
280 206 296 357 218 628 263 219 369 260 314 275 219 268 255 185 115 176
beam post
outer bark
405 268 330 273 158 234 356 296 216 344 303 262 419 279 263 418 333 236 215 181
210 224 240 253 227 174 287 280 240 177 456 318 179 132 122 147 129 195 224 135
90 79 138 137 195 170 140 142 130 179 206 214 174 204 128 136 150 129 83 113
109 132 107 119 132 106 89 187 174 114 81 71 91 95 113 63 136 109 123 132
103 121 97 178 165 115 140 124 231 136 81 121
beam old tie
outer bark
246 225 278 316 318 443 287 379 224 155 205 279 411 258 274 198 232 251 192 227
270 251 205 187 225 158 223 163 192 171 155 144 173 199 203 251 160 217 161 137
117 177 239 178 145 120 151 168 170 180 192 156 139 120 106 79 101 99 91 103
119 147 74 94 142 138 125 115 76 118
beam brace
outer bark
188 141 291 484 328 158 137 217 155 218 208 230 145 105 165 161 223 230 361 205
215 189 236 139 138 213 202 196 265 168 189 163 247 252 174 131 105 152 251 240
117 177 116 125 119 164 162 142 246 228 108 129 90 140 136 112 187 156 119 158
125 129 108 101 106 143 97 55
chronology Upland oak
first-year 1521
85 115 85 107 78 109 101 137 135 112 98 110 103 84 107 60 83 149 129 81
118 110 91 85 97 119 104 149 101 121 77 60 82 99 150 108 110 80 94 111
96 124 147 131 109 100 115 85 117 94 105 81 76 77 103 103 104 127 90 118
94 81 83 119 154 104 81 66 88 106 112 111 141 115 115 100 82 58 83 83
84 83 95 101 62 78 101 108 98 103 71 96 93 99 115 108 80 60 75 90
101 126 118 113 71 105 105 160 139 95 101 115 86 66 95 88 92 99 94 116
112 111 125 107 78 92 73 94 76 90 127 126 91 71 81 116 119 76 110 110
122 145 95 112 108 131 103 75 94 122 102 95 102 98 91 89 133 101 105 131
140 79 78 70 86 58 61 82 101 78 97 132 90 128 108 64 89 99 138 96
148 114 118 102 113 138 113 93 114 99 107 128 113 114 110 106 124 141 121 74
65 103 141 151 105 108 92 107 101 81 107 104 163 154 84 115 87 84 91 73
177 148 95 127 67 115 109 110 128 116 121 88 107 97 113 101 112 94 75 78
115 101 104 96 122 92 55 71 79 122 91 88 110 124 101 135 103 106 85 59
