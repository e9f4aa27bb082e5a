beam sill
outer bark
148 224 133 183 152 127 215 167 149 162 199 153 189 131 135 131 111 106 118 162
161 144 149 120 143 161 155 120 154 89 119 91 125 215 90 172 160 130 166 164
168 136 129 123 110 160 147 185 96 123 119 89 255 81 133 127 201 95 199 143
153 130 156 116 137 161 243 90 206 174 135 162 126 207 169 125 138 131 163 130
246 102 69 149 128 166 150 130 172 196 120 133 224 162 125 226 175 134 123 161
123 126 96 145 187 123 105 150 129 176 184 153 135 134 108 199 203 148 132 130
125 130 151 137 139 101 151 126 107 94 146 197 115 145 136 174 127 156 134 171
175 140 104 138 130 194 150 128 153 199 122 144 129 180 154 125 165 141 130 207
195 124 139 151 138 142 189 102 149 190 196 110 149 116 183 164 152 134 132 183
beam post
outer bark
99 150 155 119 97 141 199 135 136 142 196 126 188 125 191 149 137 98 138 193
183 160 136 153 189 134 126 141 184 167 111 168 118 139 189 180 141 163 143 126
153 152 76 160 175 176 113 163 128 201 182 168 121 151 177 134 130 173 139 240
178 253 95 86 233 189 152 135 115 140 116 141 150 164 143 142 129 143 147 203
108 225 130 184 108 209 138 153 178 130 116 79 205 126 125 152 293 88 131 151
153 118 122 170 234 238 131 160 144 105 107 206 172 146 204
beam old tie
outer missing 4
164 217 121 185 145 174 232 172 132 188 172 137 162 120 140 140 114 104 129 147
152 164 164 117 151 183 162 115 139 82 126 101 106 194 98 163 165 133 152 165
188 138 125 142 132 155 125 175 93 108 124 102 245 88 137 136 218 102 213 121
171 110 150 104 136 159 265 84 229 180
chronology Upland oak
first-year 1601
124 167 135 214 163 145 146 147 168 121 256 103 66 156 136 179 134 140 166 198
146 148 226 156 126 256 165 142 118 148 129 107 105 139 169 137 98 184 144 183
173 141 157 154 101 187 218 151 159 130 125 137 153 138 125 92 167 135 115 82
163 204 133 135 133 169 126 190 146 178 176 146 121 143 132 152 175 125 165 183
147 124 136 173 169 101 174 139 111 186 180 134 153 187 131 135 165 107 153 189
182 117 175 122 170 163 150 112 126 166 110 169 174 137 283 164 262 92 81 195
chronology Vale oak
first-year 1400
154 246 97 95 185 176 136 138 97 137 114 147 179 150 163 129 132 154 143 203
121 238 128 204 122 217 146 166 180 126 114 97 200 126 131 138 227 103 159 144
163 94 139 177 213 218 127 159 152 105 109 188 156 150 196
