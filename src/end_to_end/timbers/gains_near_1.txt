beam gains just over 1
outer bark
238 512 290 375 312 172 407 254 203 197 263 282 203 255 250 176 262 187 146 173
172 247 261 169 148 219 214 197 204 195 253 186 220 254 169 188 237 178 139 197
234 188 188 169 211 144 140 118 127 162 136 96 98 121 317 172 114 222 150 138
94 113 96 114 123 111 63 106 132 91 105 117 116 77 111 149 122 89 129
beam gains just under 1
outer bark
411 595 265 223 205 221 454 208 193 233 218 264 227 235 215 144 184 231 170 130
144 144 178 229 205 294 229 201 230 240 267 194 135 131 99 134 137 150 133 146
222 127 165 207 221 241 195 176 131 156 134 130 106 92 164 129 70 140 101 95
57 75 82 99 98 101 109 91 131 136 128 120 160 105 109 107 120 124 125 109
