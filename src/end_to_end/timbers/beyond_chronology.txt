beam tie beam
outer bark
199 218 261 233 223 329 382 427 286 282 198 169 180 245 252 235 317 232 217 150
200 175 254 187 251 251 253 223 210 256 240 181 169 203 210 165 190 170 194 101
219 148 214 299 103 148 137 142 192 147 126 125 129 206 127 159 110 115 80 89
108 132 165 136 141 110 173 138 111 97 116 179 87 176 119 171 110 111 117 109
86 69 141 89 112 100 158 134 139 87 82 104 104 86 73 77 106 96 86 106
82 71 71 96 90 119 95 118 148 132 89 134 142 93 81 78 66 63 45 61
113 88 72 61 66 59 59 58 73 129 93 74 84 65 81 94 55 62 74 57
102 64 76 59 57 103 71 82 74 87 65 73 98 86 66 82 86 76 54 101
108 83 49 77 95 113 77 82 94 122 88 63 69 100 56 46 76 53 38 75
75 67 81 54 78 98 97 89 77 79 84 82 76 80 58 84 82 60 78 89
50 69 53 87 103 108 73 48 47 72 82 66 58 75 103 73 84 98 76 74
beam shares 50
outer bark
397 308 349 575 169 234 252 214 368 254 270 282 251 378 230 240 178 204 149 132
197 210 239 217 192 163 315 239 189 181 196 255 125 237 156 208 161 185 167 151
152 111 204 127 155 125 250 206 186 129 111 128 139 105 96 106 128 113 134 177
104 88 95 134 109 181 155 177 249 223 127 141 164 117 104 97 92 87 66 83
161 105 85 85 80 86 69 73 91 123
beam shares 49
outer bark
425 331 383 667 222 251 232 212 375 278 299 279 278 386 250 288 184 186 139 127
164 209 241 242 190 162 292 218 169 162 201 199 119 213 173 235 142 168 148 139
107 98 184 132 134 127 256 222 247 163 133 155 142 98 101 114 158 148 127 180
109 114 112 168 126 201 153 170 185 184 130 156 194 129 109 93 94 85 64 79
174 123 84 87 80 86 85 70 78
beam rafter
outer missing 5
232 251 218 240 323 249 267 279 187 312 194 243 181 184 351 206 274 253 230 177
248 275 242 168 236 209 182 123 217 233 201 126 183 185 213 166 180 210 257 180
178 188 227 125 117 163 98 60 122 115 126 165 117 157 187 166 174 126 139 135
135 156 133 96 118 112 107 138 151 96 116 83 138 145 161 95 71 71 88 123
99 89 99 137 112 117 125 117 160 125 107 97 100 186 124 93 115 86 82 88
111 127 140 110 67 92 81 91 139
beam joist
outer bark
234 303 287 260 186 206 214 289 320 388 306 225 232 216 257 258 122 181 213 169
136 132 151 142 130 173 256 294 223 252 137 134 154 230 196 165 199 148 137 107
142 121 163 136 177 185 164 179 161 201 200 148 138 189 205 153 143 125 169 79
185 127 132 230 86 111 103 96 150 129 119 114 106 185 120 142 93 127 86 86
89 96 133 124 123 80 161 128 91 77
chronology Upland oak
first-year 1601
58 80 131 73 77 84 122 141 114 107 99 89 86 86 92 99 87 109 102 113
77 78 94 104 98 139 107 140 153 135 123 121 104 79 82 81 85 80 73 92
133 91 65 76 69 70 66 84 105 167 92 71 85 92 138 149 99 63 97 89
130 107 99 77 90 124 90 101 88 117 104 114 112 86 73 120 99 79 80 133
113 133 67 144 116 141 105 101 121 162 123 93 122 171 90 80 107 93 60 84
chronology Abbey oak
first-year 1481
115 95 95 104 112 64 78 106 114 99 82 128 112 95 113 126 126 98 89 155
93 102 108 91 75 94 80 107 132 181 141 115 105 124 119 145 71 103 118 85
62 74 101 77 60 115 130 161 127 125 89 74 98 123 118 123 126 101 104 65
89 88 143 91 137 108 112 124 101 144
