beam tie
outer bark
276 306 272 303 243 179 324 265 348 260 273 165 188 253 314 251 224 167 201 169
133 161 168 159 163 189 182 202 164 202 244 256 187 155 185 168 233 162 184 155
177 131 101 127 118 115 174 227 162 137 182 196 159 119 114 161 111 131 165 177
134 127 124 100 127 112 143 90 85 86 104 60 99 99 102
beam brace
outer bark
261 242 233 202 260 214 259 210 195 195 219 129 266 246 268 353 274 228 234 280
245 264 237 178 219 152 186 175 121 134 128 101 90 143 178 129 115 124 116 146
125 192 98 81 155 144 81 185 173 189 90 132 137 140 109 81 81 126 161 150
146 136 126 177 145 96
beam peg
outer bark
341 303 285 228 184 163 222 299 285 337 273 248
beam rafter
outer bark
319 295 274 194 262 202 195 252 231 203 219 207 218 222 222 289 372 333 236 185
202 198 235 242 243 163 191 164 142 174 142 126 193 271 212 169 201 228 192 123
119 202 148 157 177 202 134 167 155 109 121 107 135 102 99 105 133 73 132 123
111
