beam post
outer missing 9
474 340 264 230 297 244 193 168 185 202 283 253 179 179 130 125 132 191 168 218
185 205 258 233 170 293 174 165 144 221 198 287 125 176 144 119 326 166 149 96
151 117 90 143 126 98 128 91 82 84 96 108 87 103 86 170 143 115 93 117
123 98 113 144 89 110 144 144 117 102 160 104 102 114 60 60 94 112 124 70
105 93 87 83 66 141 102 73 117 95 79
