beam old
outer missing 1
112 129 97 116 121 106 91 88 105 98 126 96 148 106 99 107 90 82 85 149
100 114 118 91 72 138 98 110 91 75 130 142 85 77 95 123 101 111 62 117
116 101 81 92 112 74 95 84 96 87 122 145 89 143 85 89 102 54 102 100
68 110 93 73 92 73 87 104 118 95
beam long
outer bark
110 120 95 98 113 111 101 78 114 107 122 110 114 88 113 114 81 82 89 139
90 107 97 95 82 113 93 103 82 110 114 130 89 79 100 94 102 116 95 120
118 86 63 77 130 70 86 94 82 108 97 140 116 134 110 91 104 53 86 96
86 119 103 80 103 86 79 95 160 108 98 111 58 118 71 88 86 91 91 151
104 93 102 93 116 94 114 70 88 92 122 103 133 135 126 75 112 64 90 152
91 90 117 98 115 86 144 125 80 121 112 101 109 117 83 76 96 141 136 116
100 83 130 134 67 107 82 74 100 91 121 128 118 118 93 77 122 176 93 69
106 127 85 127 89 109 104 113 134 103 86 153 77 154 74 80 106 94 96 96
125 58 96 80 161 58 86 91 79 96 109 122 79 98 117 109 84 147 78 158
90 103 93 113 151 92 76 106 83 75 107 90 126 69 55 97 108 136 109 84
111 90 92 73 98 87 98 122 114 97 163 81 117 103 103 111 163 115 91 68
99 128 118 90 103 100 107 113 157
chronology c
first-year 1601
115 89 94 79 99 89 116 76 94 85 87 115 103 112 127 126 76 111 70 99
147 96 93 103 100 101 86 124 119 96 106 114 123 108 115 95 81 91 123 122
103 89 106 139 131 87 99 75 80 104 100 121 129 118 130 90 80 111 171 107
79 105 133 81 117 88 129 117 106 149 92 87 145 84 155 99 81 100 103 104
96 124 63 90 95 144 67 93 80 88 114 109 133 89 106 126 120 94 125 83
143 103 98 106 119 142 97 93 112 84 71 118 93 125 81 56 106 103 138 111
106 112 93 102 76 111 85 91 115 120 82 149 89 118 121 105 104 143 119 109
69 86 126 104 83 88 94 115 108 122 85 122 90 94 141 101 97 96 93 137
132 115 104 123 98 109 108 102 139 142 130 68 144 115 91 100 126 126 119 103
101 118 98 84 88 97 107 157 76 110 98 106 131 128 97 89 76 99 128 95
