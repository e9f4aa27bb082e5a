beam sill
outer bark
237 236 276 343 188 152 241 405 317 208 150 222 163 181 261 286 260 256 295 314
309 314 318 170 234 283 253 139 170 215 104 133 163 133 230 201 171 195 204 207
228 174 175 245 176 144 153 181 114 104 108 121 120 176 111 168 130 113 152 196
179 137 124 140 125 109 134 153 131 157 151 177 120 96 105 103 119 95 95 147
59 68 75 101 100 75 110 107 73 135
beam plate
outer missing 9
313 246 259 221 220 232 385 207 183 194 331 349 177 117 237 168 163 312 296 266
294 263 339 307 241 234 150 252 258 230 115 127 204 126 137 179 165 272 243 143
171 195 206 235 155 147 155 163 129 160 231 184 102 112 125 124 170 103 192 127
98 115 180 191 189 165 131 144 99 105 123 122 129 131 191 150 120 108 105 142
111
chronology Upland oak
first-year 1601
95 110 98 93 79 88 122 118 133 117 115 109 72 107 115 117 73 61 69 79
99 99 112 90 103 110 89 140 127 142 99 85 87 93 112 110 94 79 82 122
90 102 110 75 91 129 70 82 91 81 104 100 72 107 119 131 151 125 111 78
105 89 87 72 72 79 122 69 64 90 132 125 71 51 85 81 72 111 132 114
111 114 149 132 123 121 76 120 132 124 70 77 110 69 84 118 79 131 124 104
109 119 109 133 95 90 121 108 85 116 145 103 75 88 92 91 132 88 126 82
78 106 131 133 119 110 107 116 101 107 116 105 120 121 166 128 99 92 97 121
99 109 154 66 68 92 106 108 93 113 111 92 166 129 97 97 94 97 54 73
112 80 91 119 128 152 80 85 88 110 131 61 107 74 105 73 93 127 105 106
122 110 102 141 142 106 187 97 121 101 103 118 111 119 76 65 99 80 74 65
