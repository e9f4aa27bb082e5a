beam tie beam
outer bark
339 319 236 202 176 232 164 288 233 237 176 203 328 301 281 411 306 258 221 306
245 352 232 260 238 190 357 212 235 163 225 201 163 167 129 103 138 117 124 124
150 150 124 122 113 172 132 97 133 162 147 139 132 128 95 135 143 174 129 106
122 120 136 153 141 130 144 114 154 130 127 104 93 151 128 95 149 121 107 54
67 60 85 107 116 76 105 117 91 113 135 117 73 70 87 134 102 131 107 124
65 86 130 107 80 81 74 69 106 157 174 97 81 93 109 89 84 48 80
beam brace
outer missing 1
649 505 361 402 361 165 357 197 150 120 177 177 127 182 138 49 158 132 111 124
200 189 136 165 96 273 134 136 155 216 190 192 62 107 85 115 245 168 127 69
134 69 67 211 172 183 106 69 133 63 89 50 69 107 172 143 159 72 63 55
51 76 131 122 93 94 105 159 124
