chronology Upland oak
first-year 1601
121 125 131 112 70 115 111 118 91 88 92 90 87 81 92 140 168 101 87 102
99 82 85 107 90 100 106 83 92 80 114 76 126 81 117 116 89 93 123 107
73 77 90 105 112 78 91 75 104 108 123 112 87 79 96 101 81 75 89 99
135 117 89 79 61 84 63 94 88 105 87 97 139 118 104 139 101 94 79 118
111 152 106 127 97 80 175 109 97 79 108 97 81 84 73 62 84 74 71 63
92 88 84 87 79 116 92 87 91 115 111 95 98 109 72 96 114 124 92 88
116 87 101 107 121 103 115 112 84 113 97 90 76 73 137 104 73 121 102 88
61 67 75 90 97 90 69 94 112 111 116 137 118 82 75 91 123 97 92 95
124 68 99 124 102 93 91 73 83 121 181 156 94 88 109 105 98 75 57 96
113 109 93 106 88 88 95 124 130 87 92 133 107 116 133 90 102 96 110 96
