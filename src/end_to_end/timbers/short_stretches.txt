beam five rings move
outer bark
344 286 403 320 311 270 208 501 240 203 164 239 223 162 179 199 183 208 182 154
130 153 155 142 172 165 195 143 165 165 218 193 173 155 210 131 145 200 209 150
116 167 130 168 177 181 143 159 188 125 158 137 119 113 109 190 120 86 125 112
81 61 68 89 111 95 84 111 139
beam only four would
outer bark
327 252 195 394 225 218 180 256 283 239 240 217 144 171 150 142 128 162 187 178
233 170 232 171 189 173 189 173 174 185 220 139 179 201 207 158 152 206 134 146
166 189 131 150 154 113 167 149 144 122 95 176 134 91 167 124 135 91 87 97
112 135 116 80 85 118 140 125 142 121
