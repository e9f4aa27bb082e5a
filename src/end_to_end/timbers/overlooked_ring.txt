beam sill
outer bark
266 224 269 170 220 220 236 174 223 335 306 231 317 230 178 175 271 330 393 243
321 225 194 368 226 221 179 225 168 152 156 145 119 174 138 129 119 143 133 124
168 136 204 164 138 116 176 158 149 125 139 111 167 150 141 112 122 158 120 120
141 177 132 122 116 103 111 104 89 80 153 139 95 171 126 97 69 53 69 91
86 92 66 70 95 92 100 125 131
