beam sill
outer bark
260 163 177 182 179 228 141 187 69 63 81 72 171 179 229 233 200 229 193 177
210 189 189 154 207 212 193 211 150 205 209 169 212 95 87 89 86 187 165 300
213 145 216 193 195 206 212 192 182 192 188 228 176 240 196 167 193 166 224 89
85 66 71 188 212 192 200 215 220 217 270 207 241 208 188 187 190 201 168 162
184 160 197 62 103 73 83 206 201 186 280 187 192 213 178 206 194 206 237 200
beam post
outer bark
109 65 184 227 209 233 200 239 261 199 217 171 252 150 223 209 165 218 207 254
186 165 215 77 84 88 74 212 180 256 246 122 256 220 228 164 184 166 184 226
239 225 202 259 219 150 212 165 205 78 90 52 76 184 209 206 256 208 208 190
283 211 262 180 179 217 154 171 196 151 189 207 206 61 86 91 101 234 225 175
beam stranger
outer bark
213 172 231 188 171 228 211 198 170 165 265 204 77 71 97 93 166 226 165 180
209 195 238 167 196 178 174 175 215 208 176 197 221 202 154 149 221 94 88 88
81 231 166 193 203 266 233 191 227 208 179 224 207 229 199 213 203 202 203 208
209 233 191 81 74 78 105 171 186 183 210 197 196 202 165 172 242 212 184 183
212 181 177 235 170 182 206 87 82 95
chronology Pollard oak
first-year 1401
211 166 205 207 186 199 214 184 191 79 85 86 71 197 189 253 216 204 196 170
176 159 187 202 231 198 181 201 190 207 244 200 213 100 85 83 68 228 191 201
227 174 243 195 222 220 240 196 224 197 228 198 195 214 236 203 184 190 175 80
77 81 74 150 210 232 175 190 233 177 226 211 157 191 222 201 208 176 244 174
228 196 245 232 82 77 104 73 189 204 197 200 189 204 180 173 157 219 187 263
245 160 233 203 170 234 247 235 202 251 81 85 74 70 159 223 200 205 198 263
212 193 183 207 183 171 200 237 199 233 187 190 203 182 81 76 94 83 234 194
200 232 190 251 214 173 208 187 210 180 192 176 216 168 192 169 204 219 64 80
91 92 218 212 152 215 204 200 227 238 200 238 192 227 201 213 185 172 194 190
254 203 249 213 62 76 85 76 203 190 211 187 159 177 164 160 203 207 205 191
245 167 179 195 178 213 148 193 72 67 95 73 165 197 191 231 182 223 229 176
195 196 204 170 222 217 188 210 196 213 207 174 200 73 87 93 79 216 173 243
224 154 207 207 220 180 197 178 182 213 206 195 183 229 190 142 207 156 179 83
86 57 77 202 202 196 243 220 218 219 272 199 254 194 193 202 189 193 189 160
188 182 210 63 80 74 82 200 210 171 194 195 192 207 184 206 182 179 248 199
172 238 279 213 230 210 210 217 82 81 90 85 196 182 178 193 184 190 186 191
179 181 187 256 196 218 231 175 184 223 184 202 84 88 78 76 171 196 162 221
178 245 235 207 185 209 201 185 185 143 190 209 198 230 232 178 212 75 97 87
79 198 191 213 201 250 154 189 209 162 215 222 181 137 233 194 239 232 210 213
210 193 89 70 74 77 173 203 172 209 213 170 223 180 217 251 211 172 198 230
