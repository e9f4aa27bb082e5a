beam sill
outer bark
165 151 255 150 172 158 190 171 139 155 78 157 133 149 179 166 161 170 174 181
125 200 175 176 172 138 187 175 166 175 141 212 175 202 179 142 245 119 113 135
136 198 132 132 241 165 218 140 133 140 240 266 127 182 222 153 138 122 199 216
130 109 141 122 221 174 193 231 209 106 106 161 129 130 140 142 140 165 185 175
138 124 243 256 139 143 133 99 181 122 131 172 203 167 172 274 132 87 130 190
152 148 127 216 195 98 150 82 213 156 197 233 159 145 176 138 221 164 152 181
beam post
outer missing 2
115 206 111 190 138 323 341 168 129 176 105 127 57 273 169 158 90 127 161 235
135 168 219 399 122 158 143 109 124 192 106 116 184 203 108 191 141 141 212 127
110 118 85 250 109 95 188 135 101 194 205 210 87 111 143 170 214 155 204 271
126 202 136 314 175 229 356 90 169 174 201 118 143 164 191 137 83 265 78 89
97 198 125 158 309 73 234 234 151 133 90 241 123 130 198 107 187 160 220 199
211 99 158 116 89 249 176 146 115 203 330 133 87 174 140 143 67 195 207 123
131 130 142 186 132
beam brace
outer bark
136 212 150 150 150 161 97 141 171 220 145 128 156 156 84 144 184 177 128 191
129 151 235 181 96 154 184 261 130 175 145 178 168 147 183 97 125 148 127 146
191 142 161 196 140 160 184 167 166 136 126 160 174 150 153 132 280 187 145 178
166 223 129 134 139 143 221 131 171 223 166 289 133 121 138 236 230 165 182 135
148 113 164 207 143 113 175 131 190 140 209 182 181 91
chronology Upland oak
first-year 1601
186 183 131 132 146 133 210 120 141 152 258 71 165 165 208 121 155 134 112 131
130 226 190 118 168 120 216 266 155 78 109 176 246 167 139 140 158 191 157 189
80 215 147 172 192 184 133 152 209 161 194 218 179 204 163 108 183 164 149 163
164 224 202 128 228 199 223 123 182 175 140 196 119 174 223 206 222 133 128 138
238 193 104 175 194 121 194 128 163 163 201 97 140 153 174 117 208 183 166 106
102 183 125 171 89 127 109 202 146 135
chronology Vale oak
first-year 1400
130 119 158 293 156 140 134 116 195 109 128 211 197 128 174 247 143 79 117 172
131 150 109 212 217 107 134 126 234 194 205 173 131 118 141 134 210 168 133 206
85 123 235 113 138 151 87 158 160 288 56 212 172 144 175 87 250 120 212 208
232 134 132 140 176 247 121 143 180 120 163 120 138 162 145 211 143 163 88 104
144 173 146 164 181 188 158 157 123 116
