beam wall plate
outer bark
241 292 352 410 254 245 224 191 222 177 250 179 193 161 222 131 258 237 235 289
230 247 225 229 237 279 220 164 199 128 161 179 118 141 121 109 111 157 194 137
127 114 97 142 119 141 83 81 138 126 76 167 154 157 83 141 120 108 109 80
88 116 141 155 135 125 145 228 148 82
beam shim
outer bark
7 7 7 7 7 7 7 7 7 7 7 7 7 7 7 7 7 7 7 7
7 7 7 7 7 7 7 7 7 7 7 7 7 7 7 7 7 7 7 7
7 7 7 7 7 7 7 7 7 7 7 7 7 7 7 7 7 7 7 7
beam rafter
outer bark
260 175 247 244 310 211 195 196 236 152 283 281 277 363 233 228 231 251 257 295
246 180 213 161 192 199 121 156 145 127 103 154 185 143 134 139 127 158 132 159
98 102 152 135 80 184 177 168 90 145 153 148 127 94 84 108 134 166 143 127
137 203 156 103
