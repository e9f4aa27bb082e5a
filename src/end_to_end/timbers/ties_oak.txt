chronology Upland oak
first-year 1601
81 84 82 87 112 71 82 84 77 89 96 170 129 109 125 86 83 106 91 78
81 69 113 138 199 119 101 96 111 104 121 100 73 127 98 128 101 104 70 71
97 113 99 103 67 88 82 74 97 90 79 84 86 89 98 90 118 150 144 105
88 104 97 134 116 116 93 101 79 66 90 75 79 112 147 116 96 117 130 123
89 86 119 84 95 129 137 97 93 93 76 92 81 106 81 81 81 94 57 101
95 101 132 111 114 108 124 126 140 111 83 99 79 92 90 61 78 74 68 59
91 111 81 74 75 72 100 80 113 62 57 97 90 61 134 127 116 60 100 98
94 88 64 65 92 118 120 114 108 113 165 119 75 98 91 75 68 101 85 89
78 116 95 88 68 66 108 81 115 116 112 108 102 128 111 76 85 132 85 93
