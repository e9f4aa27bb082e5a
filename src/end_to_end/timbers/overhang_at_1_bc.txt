beam pile
outer bark
265 302 321 367 342 302 423 211 320 278 211 198 244 182 136 280 400 230 232 207
158 243 263 180 240 161 167 136 137 174 177 219 278 149 202 122 167 168 193 169
144 119 152 138 123 155 154 157 154 164 142 235 141 188 162 187 237 153 134 98
86 111 116 170 179 123 136 94 128 85 97 131 139 171 128 156 103 73 67 92
87 143 186 138 130 73 73 74 99 122 107 59 131 110 140 97 173 92 87
chronology Valley fir
first-year 160 BC
109 180 156 149 133 120 124 108 88 79 72 96 114 154 133 121 127 111 70 114
97 107 99 196 168 135 88 120 89 128 79 93 123 91 102 107 130 101 120 176
89 81 106 90 73 128 139 149 151 140 96 59 96 79 96 111 80 88 147 141
80 91 100 117 129 111 101 126 81 124 120 98 89 104 74 54 90 138 111 107
104 83 105 125 111 130 88 103 87 86 103 106 126 128 84 128 77 90 104 101
113 106 82 113 103 82 95 98 107 90 100 96 142 104 135 109 133 187 114 108
84 80 82 95 121 131 98 103 73 102 95 77 78 104 104 117 96 102 95 70
85 92 83 112 168 165 120 82 90 84
