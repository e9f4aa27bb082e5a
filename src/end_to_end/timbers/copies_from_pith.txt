beam calm, without its oldest 10
outer bark
1476 1479 1362 1361 1280 1312 1253 1180 1116 1112 1100 1054 1057 1050 1006 979 984 945 951 912
933 884 856 863 839 822 823 827 770 793 781 772 778 736 758 736 733 720 712 701
708 725 703 694 683 663 672 686 635 658 655 640 641 644 650 633 633 612 613 601
598 585 594 600 577 578 579 567 574 563
beam ordinary, from the pith
outer bark
9510 4039 3105 2704 1990 1899 2065 2035 1551 1641 1457 1174 1371 1221 1433 1243 1226 1033 1179 932
1129 1238 934 1123 1163 970 1086 961 892 753 813 768 1113 886 837 733 983 727 935 887
791 726 763 664 800 878 801 806 669 733 635 666 743 878 682 673 550 671 597 563
chronology Calm oak
first-year 1601
1048 987 1008 1003 1017 972 992 985 979 983 990 994 982 1008 989 938 1024 992 985 1005
1005 1001 983 1004 970 1029 975 996 1000 1004 995 1010 930 995 994 989 1028 978 996 958
1003 965 966 1046 1012 997 1001 969 976 1006 956 1003 963 1000 975 1033 1018 987 960 982
996 977 1003 1018 996 989 1013 991 1015 991 1031 992 976 999 985 979 995 1013 955 997
994 994 1014 971 1011 993 1000 993 991 987 1006 1041 1019 1015 1009 988 1010 1041 972 1015
1019 1004 1014 1027 1044 1025 1032 1005 1015 1002 1005 989 1012 1028 996 1004 1012 999 1018 1004
976 978 1014 1012 1022 1004 1003 968 1028 981 1021 976 986 1002 991 985 1018 1013 1007 993
983 990 989 999 1015 996 984 987 1026 1003 1004 1005 1012 1002 1024 1016 944 997 1061 974
1002 1022 1000 1027 975 975 996 985 979 1011 1005 1000 992 1005 998 985 1010 1007 1002 1014
978 997 990 1027 1010 1043 1032 993 978 1010 994 997 979 1012 1004 1008 1006 982 956 995
chronology Upland oak
first-year 1601
938 948 1101 990 1163 1018 1071 1052 1084 882 1115 1011 907 1063 1035 1137 1076 1037 849 1182
1160 1081 1047 1129 917 1073 1002 905 1037 1036 1186 1099 852 822 992 979 911 864 981 891
933 1090 1024 927 894 981 1189 951 1189 924 979 1072 926 1005 873 1068 1123 937 1019 960
806 1316 1065 1086 1040 1017 1267 833 969 959 979 1072 930 876 893 1047 1100 1084 1173 949
1104 1071 983 927 1092 934 971 907 1191 995 951 975 977 1009 843 890 1052 1114 904 1011
944 796 969 897 1091 979 996 864 1014 823 1022 1148 886 1089 1151 980 1118 1008 952 818
898 862 1269 1026 983 873 1188 890 1160 1115 1007 936 995 876 1067 1184 1093 1111 932 1031
902 956 1076 1285 1007 1003 827 1018 913 869 861 1014 961 1070 977 1000 1158 1084 1080 1159
1022 905 923 855 1036 960 1053 1087 922 1019 1136 1008 1098 980 909 977 828 1074 949 1145
884 1013 1035 980 1039 927 898 868 945 921 1024 963 936 929 826 964 1043 874 974 1070
