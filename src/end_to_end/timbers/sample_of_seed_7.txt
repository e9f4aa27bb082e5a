# Made-up timbers. Widths run from the oldest ring to the youngest.

# Truth: last ring 1997, felled 1997
beam beam-1
outer bark
419 505 355 251 253 199 194 151 237 245 303 277 224 192 166 152 186 142 286 213
239 241 205 280 266 294 296 296 169 224 263 289 300 134 176 166 104 117 150 157
210 179 210 191 94 135 109 136 135 110 211 121 164 116 132 254 162 128 168 120
179 99 117 109 171 179 146 87 251 155 90 97 201 141 119 148 180 111 125 176
182 127 123 91 86 112 98 146 152 111 91 120 78 103 116 107 93 128 85 85
93 78 99 95 115 123 105 98 119 84 118 74 105 91 113 178 141 161 91 181
90 101 189 117 74 85 109 127 115 80 110 135 83 102 74 97 82 92 88 56
73 110 54 53 135 137 83 114 116 96 94 90

# Truth: last ring 1982, felled 1992
beam beam-2
outer missing 7
204 281 456 330 295 258 501 385 225 281 238 236 223 213 345 385 341 214 209 254
279 218 233 316 198 261 282 233 181 236 200 326 221 240 177 93 129 178 275 183
210 127 247 124 236 155 217 128 190 194 114 147 103 126 132 207 155 206 218 195
113 115 75 118 94 183 186 135 222 133 148 129 241 181 199 99 111 140 154 163
71 152 176 128 84 72 93 127

chronology region-1
first-year 1771
123 80 107 134 181 181 102 86 83 70 100 102 106 112 106 93 102 115 109 88
57 80 101 72 90 76 104 102 93 113 82 76 110 157 132 106 97 119 129 119
157 116 90 65 86 70 122 133 119 117 99 121 112 125 116 150 105 92 131 160
100 102 126 157 121 181 153 106 105 99 68 93 87 77 96 91 131 109 85 80
73 66 74 94 125 123 111 71 81 73 77 83 69 82 78 108 88 111 130 129
121 125 147 80 110 130 128 129 100 136 93 60 69 98 93 93 93 121 97 64
73 81 91 76 63 98 96 104 93 81 174 128 86 101 100 98 73 90 112 121
134 105 77 99 120 94 113 157 124 137 133 125 105 112 122 131 114 100 96 77
100 98 149 111 109 75 112 82 99 97 98 99 120 119 105 97 71 89 95 115
123 144 122 135 87 91 53 82 74 103 133 118 147 104 122 138 106 155 164 88
86 107 120 143 78 128 126 98 95 80 95 95 90 107 81 82 91 67 75 138
127 82 124 99 125 110 100 95 159 199 100 118 137 131 91 102 126 117 109 79
108 113 94 92 84 75 89 76 95 102
