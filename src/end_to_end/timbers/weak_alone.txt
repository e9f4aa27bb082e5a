beam sill
outer bark
280 251 525 231 179 263 254 519 307 199 382 246 264 213 151 197 258 306 383 167
262 171 201 134 131 173 225 225 199 274 345 205 97 111 262 159 318 206 255 310
287 200 107 106 209 172 192 106 146 175 147 160 126 134 128 111 124 143 176 79
88 107 79 93 72 106 127 147 68 63 185 135 118 100 98 129 119 183 130 95
94 110 84 94
beam post
outer missing 9
238 196 311 239 268 362 271 291 242 247 378 218 325 304 253 358 386 185 135 162
167 212 287 172 120 225 183 233 262 173 244 234 185 161 140 96 105 135 196 102
117 158 149 150 96 134 172 222 171 87 150 93 90 83 135 134 141 112 90 142
166 66 53 81 127 110 140 128 125 144 165 104 119 136 75 73 119 89 114 70
52 78 50 62 106 53 68 84 61 82 81 64
beam brace
outer bark
366 466 269 334 245 267 205 417 193 230 211 378 516 235 203 232 267 287 284 225
188 171 161 232 205 226 154 122 163 216 389 303 158 195 202 134 130 133 166 202
126 152 83 127 121 120 199 145 209 195 99 192 255 268 178 112 135 123 92 83
145 104 119 84 71 134
beam plate
outer missing 1
241 329 247 293 236 233 255 261 410 374 200 143 224 171 168 158 135 308 323 216
163 208 208 164 148 334 155 354 215 235 400 284 210 140 202 296 205 195 176 127
270 176 73 125 98 88 70 147 207 297 115 127 171 116 114 129 99 102 140 94
171 153 120 129 162 148 188 155 119 125
beam tie beam
outer bark
292 503 411 250 373 220 290 277 371 311 214 218 387 196 269 270 193 196 189 251
313 337 164 234 335 241 141 125 216 182 277 197 229 314 305 196 183 129 279 232
195 97 163 256 214 116 123 127 143 108 139 128 178 100 98 155 147 149 173 132
93 115 131 113 178 110 121 127 152 129 96 122 114 83 109 159 142 167
beam peg
outer bark
194 255 292 211 217 200 151 162 317 237 283 324 216 327 216 301 290 175 139 158
182 172
chronology Upland oak
first-year 1581
84 100 124 94 134 134 126 116 139 129 129 85 102 153 133 96 94 135 180 113
134 87 99 135 84 108 88 97 104 98 89 113 116 103 63 67 59 60 69 102
87 111 99 107 146 110 92 76 95 114 157 108 72 99 106 100 86 112 90 121
104 113 122 91 100 90 88 122 134 117 116 129 99 144 96 98 80 81 99 145
111 102 81 88 158 159 71 55 64 89 115 138 97 101 117 82 158 161 76 116
99 104 82 87 100 78 78 108 72 93 105 82 96 101 88 87 109 86 103 99
105 93 98 125 103 128 80 92 130 116 84 116 93 143 116 115 100 73 97 119
94 105 82 86 68 73 96 116 91 75 87 80 94 105 96 115 104 83 96 88
91 121 110 133 140 108 112 138 74 84 129 130 94 88 90 103 119 98 75 105
100 74 69 104 84 91 103 91 109 128 98 100 98 58 63 75 88 107 85 127
124 92 87 113 88 91 64 83 111 137 108 119 81 107 85 105 85 78 121 63
