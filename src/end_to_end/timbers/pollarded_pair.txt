beam stranger
outer bark
84 159 209 248 166 162 193 194 211 211 206 190 242 226 226 223 223 270 195 175
199 192 75 70 68 68 209 204 192 226 227 210 172 180 186 212 224 185 227 183
195 185 205 162 208 212 75 79 94 74 240 203 244 173 233 184 175 224 222 233
191 203 198 172 229 233 170 204 186 174 240 69 86 86 80 160 230 216 196 187
beam sill
outer missing 3
191 236 184 167 180 189 206 185 256 155 246 233 185 150 203 159 210 182 84 67
103 87 229 203 202 237 341 234 276 143 220 205 196 213 200 256 240 242 175 188
229 218 74 98 91 106 308 203 237 214 197 182 203 231 246 197 226 175 219 174
186 210 202 256 184 168 220 78 66 65
chronology Pollard oak
first-year 1601
243 179 223 196 214 190 209 210 239 226 232 198 191 68 83 84 99 222 186 229
188 217 190 188 177 192 192 199 252 175 242 227 190 163 178 178 210 182 78 66
102 89 208 247 220 225 275 246 270 148 181 201 197 212 175 253 213 246 182 194
239 225 77 87 88 98 279 214 199 209 195 189 204 206 235 219 218 170 216 177
183 198 208 239 212 179 196 92 71 69 89 198 195 211 182 189 202 204 195 241
