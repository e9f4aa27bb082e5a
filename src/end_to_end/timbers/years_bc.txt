beam lintel
outer bark
394 452 431 333 261 301 289 336 248 286 214 288 232 203 191 162 182 300 283 253
237 249 187 130 144 184 351 149 121 133 144 133 154 118 164 125 119 114 142 202
153 156 126 142 152 143 181 145 200 125 139 161 221 152 162 165 153 149 163 133
186 166 144 104 101 83 133 164 93 111
beam pile
outer bark
418 316 279 301 238 245 269 268 201 246 232 221 289 269 252 226 182 238 244 273
269 214 266 275 317 197 243 248 164 184 188 189 264 159 219 217 179 160 166 157
152 176 256 128 247 129 186 139 155 128 111 175 128 83 98 65 103 112 100 113
207 257 221 220 163 123
beam stake
outer bark
289 251 216 287 364 348 309 251 286 272 313 213 265 317 223 225 253 267 368 181
225 240 192 173 213 197 168 172 286 144 271 160 235 164 179 146 148 229 169 106
130 87 111 128 116 123 213 278 291 237 185 121 114 105 100 106 120 145 151 155
beam plank
outer bark
253 162 188 211 355 299 284 279 236 278 278 222 224 260 212 215 215 206 235 260
229 212 181 146 201 230 210 219 179 206 185 213 176 266 248 162 170 151 172 232
125 186 201 150 137 187 142 134 139 243 139 209 121 172 137 152 114 115 167 123
74 96 59 67 103 112 113 174 239 221 208 174
beam trough
outer bark
425 386 285 222 278 301 204 279 312 297 250 280 343 241 343 289 274 346 300 265
227 225 251 222 186 255 288 186 176 240 273 167 161 251 274 236 143 214 166 156
185 147 130 71 144 139 140 134 131 140 135 120 77 77 113 158 152 170 174 120
129 127 117 127 129 101 97 118 113 114 126 120 127 104 81 119 136 152 133 108
chronology Upland oak
first-year 140 BC
132 91 102 63 83 128 158 91 86 89 53 116 123 121 134 103 106 123 127 98
75 104 111 81 120 123 118 108 116 144 106 142 120 117 148 121 118 94 98 103
90 83 115 134 91 84 113 135 89 89 124 167 149 89 128 108 97 108 84 79
49 102 107 93 99 99 89 82 87 56 56 76 124 120 128 128 105 109 103 92
97 108 93 83 99 101 105 132 116 106 89 76 103 117 119 121 95 109 108 119
97 129 139 91 95 99 112 139 79 117 123 97 88 110 99 91 90 150 77 138
80 120 97 101 88 89 129 92 60 76 53 68 85 82 83 141 187 179 175 134
94 84 74 76 81 107 139 124 126 94 112 88 94 146 124 103 116 91 100 83
114 104 103 108 110 111 106 98 112 116 134 149 160 120 99 110 107 134 111 129
89 114 99 84 72 71 80 132 138 127 102 110 82 65 70 90 168 82 77 74
72 69 78 72 89 67 74 73 80 104 84 93 85 97 109 97 121 88 140 88
104 118 147 114 121 117 123 120 113 107 130 117 100 77 78 69 110 134 88 95
124 102 87 67 77 92 104 120 116 129 154 136 116 77 103 112 149 88 90 62
