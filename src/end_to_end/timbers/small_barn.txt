beam peg
outer bark
366 289 240 201 287 326 327 217 246 326 341 241 242 190 163 215 241 302
beam sill
outer bark
250 277 264 424 356 394 298 259 316 147 199 243 172 205 202 123 186 157 140 175
258 254 230 237 149 229 162 180 147 130 142 261 252 164 182 132 163 157 195 131
158 142 136 154 147 181 211 201 114 144 101 127 221 148 138 137 132 149 118 158
165 129 150 171 185 158 168 128 100 103 141 173 157 126 112 182 189 112 109 85
84 110 111 133
beam post
outer bark
242 244 330 380 223 189 270 285 281 276 210 288 359 249 167 156 228 164 190 173
202 202 222 291 236 256 216 174 193 106 142 193 148 178 148 101 124 115 127 145
203 181 159 168 115 190 125 173 107 104 121 217 193 133 132 103 124 94 136 91
111 106 107 135 135 140 167 171 93 138 89 91 169 113 101 106 104 109 90 115
131 111 130 129 130 117 130 98 74 83 117 132
chronology Upland oak
first-year 1601
133 152 117 89 76 91 77 67 91 99 113 85 95 97 71 100 107 173 127 105
134 116 128 101 105 128 127 112 82 103 103 118 111 132 109 108 119 84 86 85
146 112 120 122 101 71 110 94 115 79 84 124 148 86 71 88 112 108 110 83
107 131 100 73 76 107 70 86 76 88 91 97 138 123 144 110 93 106 55 80
96 75 100 88 56 78 74 80 90 127 111 103 110 69 116 83 103 79 74 83
142 132 96 93 76 90 85 111 77 85 78 78 107 105 116 137 144 84 106 69
87 145 109 95 102 101 101 85 120 130 104 109 119 133 121 124 102 80 83 117
131 114 92 104 146 154 100 99 72 70 92 98 123 142 136 149 102 79 103 182
133 86 100 137 89 115 92 128 130 117 164 109 89 144 94 159 116 84 94 101
