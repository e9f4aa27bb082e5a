beam old joist
outer missing 4
283 293 184 377 337 340 259 193 263 371 310 250 180 259 195 226 204 208 225 161
224 256 293 217 223 396 220 246 181 328 258 118 106 200 159 181 198 222 188 170
115 196 133 179 161 212 134 154 123 100 144 178 142 174 155 81 125 92 134 163
155 141 131 137 113 167 157 120 124 100 116 128 95 91 177
beam sill
outer bark
337 197 189 215 170 166 244 343 188 280 271 261 176 204 272 385 294 313 213 150
145 165 190 211 179 193 274 261 211 156 78 141 170 104 182 197 152 186 139 74
159 149 268 218 330 154 144 95 85 91 243 281 232 189 134 142 127 129 115 111
148 105 67 82 65 88 97 101 119 92 69 117 88 109 80 55 85 97 110 245
170 121 98 136 115 72 97 79 86 64
beam post
outer bark
221 192 181 298 328 222 203 375 223 238 182 145 203 295 177 276 205 167 154 177
150 231 132 260 204 309 201 215 174 125 125 309 296 283 195 131 158 153 154 91
81 128 135 124 211 145 149 156 157 137 171 126 189 176 176 170 136 108 86 107
184 245 170 131 179 130 67 111 92 100 95 109
beam old rafter
outer bark
290 296 614 401 370 250 312 241 291 223 216 235 148 208 219 233 250 256 432 184
186 180 333 303 161 140 168 191 175 168 220 195 140 157 194 143 179 172 223 137
202 125 115 137 224 159 172 157 111 158 105 126 171 187 179 104 113 90 206 207
146 152 108 119 152 83 106 133 211 111 87 127 112 154 131 93 83 98 168 190
chronology Upland oak
first-year 1581
71 65 62 93 125 97 96 69 91 92 140 217 131 93 97 86 82 112 106 115
76 90 84 126 117 105 100 110 93 80 79 98 106 71 60 96 101 123 125 104
105 106 84 66 110 112 89 108 105 126 148 169 131 142 92 76 70 92 110 98
105 122 106 81 87 101 125 136 115 134 112 126 129 171 101 84 99 151 104 97
124 176 110 127 157 151 116 140 107 78 81 105 96 84 62 59 111 89 86 88
115 67 83 100 80 88 119 79 72 100 72 93 79 72 96 146 134 117 101 99
85 84 90 104 82 114 156 132 144 110 70 78 76 70 68 91 90 104 107 74
132 111 130 107 117 98 76 68 75 100 120 131 101 127 96 89 91 100 83 69
84 109 88 80 107 73 72 95 76 79 70 92 77 117 94 99 87 83 80 119
124 92 75 108 130 80 100 99 81 89 85 109 76 74 86 88 64 93 85 106
85 120 102 114 118 107 99 93 89 112 122 73 101 103 101 114 62 91 74 109
