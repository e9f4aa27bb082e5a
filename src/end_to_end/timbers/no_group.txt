beam sill
outer bark
258 215 205 360 259 224 452 261 264 148 217 357 415 196 213 192 172 192 338 172
126 153 197 245 206 184 235 171 159 123 253 187 179 156 165 305 284 236 178 278
199 137 151 174 133 144 170 196 148 91 144 115 176 138 143 108 99 103 110 121
156 156 161 106 108 121 129 72 147 135
beam post
outer bark
369 294 340 280 270 441 381 366 311 551 376 216 301 275 146 214 352 299 206 150
209 163 242 194 197 150 146 142 141 190 203 235 180 133 148 175 193 116 172 136
258 145 117 124 129 122 171 105 146 125 184 127 96 145 159 144 139 107 76 92
86 78 85 171 155 156 103 88 111 120 139 148 162 140 148 89 110 108 87 71
chronology Upland oak
first-year 1581
123 79 79 100 80 91 101 83 70 92 121 93 90 139 99 89 163 85 112 67
76 127 142 93 88 97 75 102 164 88 62 90 94 145 110 102 97 79 107 77
118 106 114 93 80 137 124 141 117 188 135 89 113 115 63 83 116 126 101 77
102 78 123 100 82 82 78 81 79 85 99 114 82 76 83 95 100 64 124 89
143 84 76 86 90 81 109 69 111 87 125 99 73 99 163 117 108 94 81 79
69 64 87 136 125 120 113 86 99 91 119 139 148 124 136 96 97 94 80 74
74 81 61 132 115 106 117 102 112 116 124 66 109 106 117 117 112 142 104 113
98 99 169 177 130 134 105 67 98 93 75 54 110 116 118 90 96 133 97 104
81 97 78 82 86 115 115 91 94 96 98 81 110 109 107 176 109 119 76 137
91 77 87 77 69 104 117 106 94 113 91 82 114 86 78 103 94 79 89 91
82 99 115 132 83 96 100 63 70 89 65 93 130 82 129 240 128 102 91 51
