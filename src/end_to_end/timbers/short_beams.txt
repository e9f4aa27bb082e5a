beam stud
outer bark
276 272 177 236 230 219 239 321 305 279 251 218 273 288 236 251 206 156 183 134
193 163 151 230 212 208 191 153 195 230 180 170 179 170 189 219 149 208 153 171
beam peg
outer bark
274 178 225 224 221 251 318 317 285 226 224 254 265 245 261 220 181 227 164 174
139 147 213 202 212 174 160 227 260
beam sill
outer bark
228 235 239 223 211 290 205 231 208 165 233 330 224 219 280 309 362 335 295 244
265 263 158 227 205 293 215 121 176 187 261 264 281 183 185 245 165 173 218 157
156 102 182 103 172 149 95 84 86 98 144 130 144 102 127 110 122 132 166 160
153 125 113 140 142 123 126 107 89 112 83 97 89 89 147 133 143 126 100 129
135 105 88 100
chronology Upland oak
first-year 1601
84 90 132 117 110 122 83 113 133 109 205 125 109 112 131 157 79 69 120 101
93 96 146 121 90 69 65 75 67 61 102 119 91 142 128 97 114 113 90 136
82 113 96 127 123 144 73 87 122 99 159 146 144 104 61 88 95 116 94 72
76 62 67 86 97 115 89 114 103 74 73 88 82 80 102 74 84 77 64 82
121 99 86 129 126 124 142 120 106 127 117 78 116 111 156 119 69 89 92 146
152 162 111 110 148 93 108 135 98 101 59 109 78 118 109 71 62 62 74 111
94 101 69 90 85 89 97 127 122 117 105 92 107 111 99 99 89 74 92 66
83 72 81 123 118 120 97 75 105 122 94 90 89 87 107 125 99 140 96 108
122 73 91 87 94 108 102 79 141 150 122 111 126 94 117 84 111 125 109 99
