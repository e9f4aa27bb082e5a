beam peg
outer bark
209 258 275 240 376 236 243 393 297 304 345 322 275 227 363 283 233 264
beam sill
outer bark
225 212 282 172 245 166 336 278 354 235 241 218 198 236 186 246 304 219 201 317
231 212 212 150 166 164 250 187 178 206 280 198 192 294 139 141 202 276 183 88
134 129 121 144 161 176 146 190 254 187 140 187 159 116 124 166 133 126 128 119
111 88 155 156 116 146 148 134 159 188
chronology Upland oak
first-year 1601
65 96 118 110 142 105 117 122 128 93 154 127 135 140 94 83 107 99 92 91
109 100 66 84 101 94 133 82 80 130 112 118 117 124 121 86 151 112 110 130
