beam sill
outer bark
201 179 187 224 206 82 77 94 87 224 203 214 193 265 207 223 150 192 159 246
158 245 244 205 176 175 179 263 180 174 73 110 62 90 199 190 247 237 189 237
175 178 214 192 194 324 203 161 241 226 63 66 81 73 192 159 180 241 166 174
199 162 81 80 78 67 198 185 255 235 204 206 162 203 203 290 194 240 212 180
204 209 216 202 142 216 203 265 228 90 84 116 95 204 244 187 236 153 211 208
213 265 179
beam stranger
outer bark
205 222 181 176 223 205 167 177 221 236 187 80 74 69 82 194 232 211 207 172
235 215 188 251 170 182 215 200 213 205 180 223 95 79 73 78 158 162 190 181
242 212 161 181 194 237 172 175 232 166 190 192 166 149 228 184 178 193 226 225
198 191 83 78 83 78 227 189 197 134 202 186 156 194 187 185 204 194 195 68
chronology Pollard oak
first-year 1601
222 197 226 269 185 231 175 180 104 68 74 65 210 169 185 207 194 263 197 189
217 190 191 177 198 217 179 189 175 176 221 162 160 160 156 201 218 163 89 89
76 80 181 223 203 200 180 188 252 194 222 165 206 242 211 83 75 85 92 206
210 198 204 263 175 195 165 223 177 205 175 234 228 203 198 198 191 221 183 178
72 80 62 90 208 207 204 207 213 217 195 148 230 203 203 259 241 199 230 205
70 85 80 82 167 174 188 221 231 208 211 176 83 83 89 69 199 231 223 223
221 204 175 203 190 237 200 247 216 174 218 195 208 199 186 194 215 213 199 80
76 104 85 169 229 194 202 155 174 196 234 253 192 214 205 246 192 238 165 65
90 61 81 207 216 203 212 207 193 177 199 230 206 223 194 205 101 73 72 91
224 204 180 186 221 219 201 237 190 174 230 170 255 252 185 176 161 207 189 237
