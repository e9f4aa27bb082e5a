beam sill
outer bark
199 213 413 348 229 231 200 247 415 284 156 169 295 323 229 284 238 198 210 111
235 171 196 196 160 200 194 266 194 292 215 175 196 222 111 167 198 231 156 119
163 134 199 154 176 173 99 137 124 153 163 169 113 122 118 126 115 79 114 111
189 81 111 119 121 110 153 95 153 95 150 107 65 126 171 119 144 109 87 139
90 85 123 194 151 123 97 69 72 79 126 117 184 148 161 103 99 106 78 91
93 94 65 142 91 108 139 86 135 109 90 54 82 70 82 75 71 129 105 87
78 68 123 141 107 87 67 42 110 87
beam post
outer bark
352 222 167 239 424 337 385 263 168 185 169 242 226 357 318 308 265 187 216 193
211 296 275 241 316 185 199 169 143 130 161 219 168 246 208 214 230 179 207 197
168 97 132 120 138 125 116 289 185 178 138 122 295 284 276 167 114 65 111 104
94 113 114 96 91 73 109 134 123 217 232 190 154 139 111 91 88 123 113 136
136 76 95 119 123 103 81 94 85 197 145 159 111 128 85 79 57 78 98 91
120 71 85 116 114 108 70 78 74 80 62 71 66 80 65 97 100 158 151 111
beam plate
outer missing 2
481 318 160 299 424 395 290 208 179 195 267 160 291 228 250 194 205 335 266 262
220 334 249 159 213 222 189 312 329 290 245 147 179 113 213 209 108 144 130 154
127 129 190 199 169 87 105 127 129 96 212 163 303 118 66 75 125 137 176 79
129 94 131 84 60 92 173 129 99 101 79 98 98 100 126 159 145 120 84 65
79 125 142 229 198 144 121 98 86 99 82 67 91 108 98 129 77 72 99 113
126 91 96 61 106 96 101 85 82 115 80 98 108 102 155 170 120 90 93 53
chronology Upland oak
first-year 1581
123 79 79 100 80 91 101 83 70 92 121 93 90 139 99 89 163 85 112 67
76 127 142 93 88 97 75 102 164 88 62 90 94 145 110 102 97 79 107 77
118 106 114 93 80 137 124 141 117 188 135 89 113 115 63 83 116 126 101 77
102 78 123 100 82 82 78 81 79 85 99 114 82 76 83 95 100 64 124 89
143 84 76 86 90 81 109 69 111 87 125 99 73 99 163 117 108 94 81 79
69 64 87 136 125 120 113 86 99 91 119 139 148 124 136 96 97 94 80 74
74 81 61 132 115 106 117 102 112 116
chronology Vale oak
first-year 1480
74 90 89 83 82 72 85 139 95 175 167 167 141 114 79 84 85 112 98 107
91 60 86 99 113 95 80 125 105 148 131 151 109 143 85 79 72 82 86 91
97 68 82 112 100 96 100 81 94 97 92 73 66 86 71 104 94 116 117 121
