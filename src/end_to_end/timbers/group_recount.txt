beam sill
outer bark
289 230 210 244 251 124 236 325 188 223 233 216 351 335 216 235 170 175 236 112
136 141 170 214 138 225 143 230 212 240 203 168 148 183 218 252 179 191 202 198
236 134 123 133 233 195 290 213 113 142 100 126 157 127 172 192 176 141 106 157
116 93 104 121 127 155 98 103 87 63 87 90 79 127 201 187 165 76 121 86
79 103 85 48 64 91 92 72 86 77 96 79 91 122 213 116 76 78 55 58
52 68 66 61 102 96 88 69 88
beam post
outer missing 5
320 263 220 453 241 162 202 190 239 248 122 273 149 210 221 223 257 241 171 270
284 221 169 197 210 190 165 166 161 128 200 197 297 307 148 167 190 226 176 201
187 174 112 127 101 139 115 102 115 152 147 188 113 129 86 64 111 90 92 121
275 144 118 107 82 81 126 98 82 80 135 133 139 105 107 117 131 109 115 95
160 161 104 64 60 92 69 136 105 72 102 72 103 80 72
chronology Upland oak
first-year 1581
109 180 156 149 133 120 124 108 88 79 72 96 114 154 133 121 127 111 70 114
97 107 99 196 168 135 88 120 89 128 79 93 123 91 102 107 130 101 120 176
89 81 106 90 73 128 139 149 151 140 96 59 96 79 96 111 80 88 147 141
80 91 100 117 129 111 101 126 81 124 120 98 89 104 74 54 90 138 111 107
104 83 105 125 111 130 88 103 87 86 103 106 126 128 84 128 77 90 104 101
113 106 82 113 103 82 95 98 107 90 100 96 142 104 135 109 133 187 114 108
84 80 82 95 121 131 98 103 73 102 95 77 78 104 104 117 96 102 95 70
85 92 83 112 168 165 120 82 90 84 97 129 108 75 122 109 140 92 170 92
100 120 60 70 62 124 126 88 65 58 86 79 100 89 66 129 122 92 90 129
131 83 130 95 112 79 79 110 79 94 107 88 133 128 106 128 148 151 113 125
118 83 87 150 96 110 151 106 102 85 106 78 101 83 101 68 69 108 117 53
