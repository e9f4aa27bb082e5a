beam sill
outer bark
330 326 331 240 208 293 282 257 218 176 204 203 251 256 171 122 138 137 115 209
204 235 254 193 217 180 327 329 366 264 155 227 145 109 118 69 138 152 136 133
126 163 98 88 79 96 134 124 162 162 118 121 151 112 213 207 129 73 139 128
128 118 101 100 150 139 118 120 139 125 163 135 85 101 96 87 93 128 150 123
90 136 113 105 92 54 65 57 82 111 93 73 86 155 134 81 89 97 71 76
beam post
outer bark
227 295 266 225 237 231 247 321 309 295 268 204 204 225 220 312 268 304 166 198
141 157 186 224 253 170 119 132 106 143 188 252 209 193 216 170 255 266 289 215
115 226 163 163 113 73 106 102 99 88 154 193 85 89 107 141 148 121 116 86
97 97 121 97 206 142 89 49 149 139 140 90 70 69 197 189 105 97 96 101
132 106 73 118 106 94 83 80 89 102 75 77 65 64 66 94 100 127 107 97
84 116 210 116 89 115 124 91 89
beam plate
outer missing 3
312 310 272 230 287 298 263 197 169 219 256 260 175 189 171 208 165 268 221 263
297 212 247 191 230 235 301 241 171 223 154 136 156 93 143 156 129 121 187 217
92 91 87 107 121 94 167 100 93 93 135 106 177 129 80 59 109 117 137 124
98 79 150 197 131 149 103 122 151 149 92 141 106 83 82 114 120 134 106 129
72 78 78 58 88 81 85 77 90 110 119 149 91 63 96
beam brace
outer bark
396 356 308 271 188 247 256 321 284 242 192 204 145 235 141 160 141 190 126 157
164 200 312 248 254 168 254 221 364 262 132 209 173 235 119 69 151 161 137 172
162 215 130 99 127 121 114 110 115 76 56 75 109 77 224 182 142 92 170 148
147 118 71 88 127 155 107 93 81 112 159 106 80 87 105 75 59 94 112 150
86 57 55 64 47 91 69 78 108 115 85 103 131 107 62 73 109 67 83
chronology Upland oak
first-year 1581
81 84 82 87 112 71 82 84 77 89 96 170 129 109 125 86 83 106 91 78
81 69 113 138 199 119 101 96 111 104 121 100 73 127 98 128 101 104 70 71
97 113 99 103 67 88 82 74 97 90 79 84 86 89 98 90 118 150 144 105
88 104 97 134 116 116 93 101 79 66 90 75 79 112 147 116 96 117 130 123
89 86 119 84 95 129 137 97 93 93 76 92 81 106 81 81 81 94 57 101
95 101 132 111 114 108 124 126 140 111 83 99 79 92 90 61 78 74 68 59
91 111 81 74 75 72 100 80 113 62 57 97 90 61 134 127 116 60 100 98
94 88 64 65 92 118 120 114 108 113 165 119 75 98 91 75 68 101 85 89
78 116 95 88 68 66 108 81 115 116 112 108 102 128 111 76 85 132 85 93
96 125 89 129 86 97 77 95 86 69 94 79 107 59 118 104 150 137 114 101
92 115 103 75 88 110 108 112 119 64 92 139 129 105 82 84 146 106 118 108
