beam lath
outer bark
241 164 256 275 443 193 195 220 265 196 298 230 298 182 322 223 155 186 236 210
200 152 116 188 154 182 198 283 268 255 214 118 120 149 239 284 281 207 225 145
157 170 111 138
beam stud
outer missing 2
286 242 202 247 223 215 313 280 276 153 209 249 231 140 247 268 450 189 200 189
251 186 245 163 224 192 289 207 143 180 234 205 185 140 108 192 148 167 158 218
242 223 199 101 105 127 188 215
chronology Upland oak
first-year 1581
123 79 79 100 80 91 101 83 70 92 121 93 90 139 99 89 163 85 112 67
76 127 142 93 88
