# The widths of the characters in DejaVu Sans 2.37, in hundredths of the font's size. Each line has
# a code point, and then a regular and a bold width for it and for each one after it.
# test/generate_font_widths.py prints this file.
0020 32 35 41 46 46 53 84 84 64 70 96 101 78 88 28 31 40 46 40 46 50 53 84 84 32 38 42 42 32 38 34 37 64 70 64 70 64 70 64 70 64 70 64 70 64 70 64 70 64 70 64 70 34 40 34 40 84 84 84 84 84 84 54 58
0040 100 100 72 83 69 77 72 78 77 85 64 69 58 71 78 83 76 84 30 38 35 43 68 83 58 64 87 100 75 84 82 87 63 77 82 87 70 79 66 73 62 71 74 82 69 78 99 111 69 79 62 75 69 73 40 46 34 37 40 46 84 84 52 50
0060 50 50 62 68 64 72 55 60 64 72 62 68 41 52 64 72 64 72 28 35 30 38 58 69 28 35 98 105 64 72 64 69 64 72 64 72 46 54 53 60 40 48 64 72 60 66 82 93 60 65 60 66 53 59 64 72 34 37 64 72 84 84
00a0 32 35 41 46 64 70 64 70 64 64 64 70 34 37 50 50 50 50 100 100 48 57 69 65 84 84 0 0 100 100 50 50 50 50 84 84 41 44 41 44 50 50 64 74 64 64 32 38 50 50 41 44 48 57 62 65 97 104 97 104 97 104 54 58
00c0 72 83 72 83 72 83 72 83 72 83 69 78 98 109 72 78 64 69 64 69 64 69 64 69 30 38 30 38 30 38 30 38 78 86 75 84 82 87 82 87 82 87 82 87 82 87 84 84 79 87 74 82 74 82 74 82 74 82 62 75 61 74 65 72
00e0 62 68 62 68 62 68 62 68 62 68 62 68 99 105 55 60 62 68 62 68 62 68 62 68 31 37 31 39 32 37 29 35 62 69 64 72 64 69 64 69 64 69 64 69 64 69 84 84 62 69 64 72 64 72 64 72 64 72 60 66 64 72 60 66
0100 72 83 62 68 72 83 62 68 74 83 62 68 72 78 55 60 70 78 55 60 70 78 55 60 72 78 55 60 77 85 74 88 78 86 64 72 64 69 62 68 64 69 62 68 64 69 62 68 64 69 62 68 64 69 62 68 78 83 64 72 78 83 64 72
0120 78 83 64 72 78 83 64 72 76 84 65 73 92 98 70 79 33 38 33 35 30 38 30 35 31 38 31 35 30 38 28 35 30 38 28 35 59 75 56 69 35 43 32 39 68 81 58 69 58 69 58 64 29 36 56 64 28 35 58 64 38 48 56 64
0140 35 56 57 69 29 41 75 84 64 72 75 84 64 72 75 84 64 72 82 99 75 84 64 72 79 85 62 69 79 85 62 69 79 85 62 69 107 117 103 110 70 79 49 56 70 77 42 50 70 79 47 54 64 73 53 60 64 73 53 60 66 73 53 60
0160 66 73 53 60 62 69 40 48 62 71 40 51 62 69 40 48 74 82 64 72 74 82 64 72 74 82 64 72 74 82 64 72 74 82 64 72 74 82 64 72 99 111 82 93 62 75 60 66 62 75 69 73 53 59 69 73 53 59 69 73 53 59 38 45
0180 64 72 79 88 69 77 64 72 69 77 64 72 71 74 80 82 60 65 78 84 88 95 69 76 64 72 62 69 64 69 79 85 62 70 63 74 44 51 83 87 69 80 99 105 36 44 30 39 75 81 58 69 28 37 60 61 98 105 80 90 64 72 79 85
01a0 92 88 62 71 95 109 76 92 71 85 64 72 70 77 64 73 53 60 64 69 49 60 40 48 62 71 40 48 62 69 86 84 68 74 77 85 73 82 75 81 74 78 69 73 53 59 67 78 67 78 58 65 53 59 64 70 67 78 58 65 52 58 64 72
01c0 30 38 50 66 46 55 30 38 143 156 130 142 116 130 84 101 79 98 46 69 94 121 93 118 80 106 69 78 62 68 30 38 32 38 79 85 62 69 74 82 64 72 74 82 64 72 74 82 64 72 74 82 64 72 74 82 64 72 62 68 69 78 62 68
01e0 69 78 62 68 98 109 99 105 78 83 64 72 78 83 64 72 68 81 60 69 79 85 62 69 79 85 62 69 67 78 58 60 32 40 143 156 130 142 116 130 78 83 64 72 112 129 69 79 75 84 64 72 69 78 62 71 98 109 99 105 79 85 62 69
0200 69 78 62 68 69 78 62 68 64 69 62 68 64 69 62 68 35 42 35 39 31 38 31 35 79 85 62 69 79 85 62 69 70 77 42 50 70 77 43 50 74 82 64 72 74 82 64 72 64 73 53 60 62 69 40 48 63 70 53 61 76 84 65 73
0220 74 84 84 87 70 81 62 66 69 73 53 59 69 78 62 68 64 69 62 68 79 85 62 69 79 85 62 69 79 85 62 69 79 85 62 69 62 75 60 66 48 50 85 87 48 52 30 38 100 109 100 109 69 81 70 81 55 61 56 64 69 81 53 60
0240 53 60 61 79 48 62 69 77 74 82 69 78 64 69 62 68 35 43 30 40 84 93 66 80 70 77 42 52 63 75 60 67 60 68 64 72 64 72 64 72 55 60 55 60 66 75 72 81 62 68 62 68 82 89 55 56 54 55 78 82 67 74 30 40
0260 72 81 64 72 63 63 60 65 60 64 64 72 64 72 64 72 28 55 34 45 38 55 40 56 49 70 30 43 71 85 98 105 98 105 98 105 67 75 67 81 64 71 62 69 86 91 73 69 66 80 42 54 42 54 44 66 42 50 42 50 54 60 54 60
0280 61 65 61 65 53 60 38 47 38 46 47 61 49 60 40 48 40 48 64 93 62 78 60 67 60 66 82 93 60 66 62 73 60 71 53 69 58 65 58 65 52 58 52 58 52 58 52 58 79 85 58 64 67 74 73 70 66 70 43 52 67 74 51 54
02a0 75 81 52 58 52 58 102 116 106 122 102 116 83 98 63 78 78 93 85 103 71 87 66 78 52 60 52 42 67 77 69 89 41 46 40 46 19 25 26 32 30 32 31 43 38 42 52 60 38 42 28 31 46 53 32 42 32 38 32 38 31 37 31 37
02c0 37 34 37 34 50 50 50 50 50 50 50 50 50 50 50 50 28 31 50 50 50 50 50 50 28 31 50 50 50 50 50 50 34 34 34 34 31 37 31 37 50 50 50 50 39 42 32 33 50 50 50 50 50 50 50 50 50 50 50 50 34 36 50 50
02e0 43 42 17 22 38 39 45 42 37 34 50 50 50 50 50 50 50 50 50 50
02ec 50 50 50 50 52 66 50 50 50 50
02f3 50 50
02f7 50 50
0300 0 0 0 0 0 0 0 0 0 0 0 0 0 0 0 0 0 0 0 0 0 0 0 0 0 0 0 0 0 0 0 0 0 0 0 0 0 0 0 0 0 0 0 0 0 0 0 0 0 0 0 0 0 0 0 0 0 0 0 0 0 0 0 0
0320 0 0 0 0 0 0 0 0 0 0 0 0 0 0 0 0 0 0 0 0 0 0 0 0 0 0 0 0 0 0 0 0 0 0 0 0 0 0 0 0 0 0 0 0 0 0 0 0 0 0 0 0 0 0 0 0 0 0 0 0 0 0 0 0
0340 0 0 0 0 0 0 0 0 0 0 0 0 0 0 0 0 0 0 0 0 0 0 0 0 0 0 0 0 0 0 0 0
0351 0 0 0 0 0 0
0357 0 0 0 0
035a 0 0
035c 0 0 0 0 0 0 0 0 0 0 0 0 0 0
0370 66 70 57 57 87 103 65 84 28 31 28 31 75 84 65 71
037a 50 50 55 60 55 55 55 55 34 40 35 43
0384 50 45 50 50 70 80 32 38 76 87 88 103 42 59
038c 82 91
038e 84 102 85 93 34 39 69 78 69 77 56 64 69 78 64 69 69 73 76 84 79 85 30 38 68 81 69 78 87 100 75 84 64 64 79 85 76 84 61 74
03a3 64 69 62 69 62 75 79 85 69 78 79 85 77 85 30 38 62 75 66 69 55 56 64 72 34 39 58 68 66 69 64 72 60 69 62 69 55 56 55 60 64 72 62 69 34 39 59 72 60 64 64 74 56 69 56 60 62 69 61 80 64 72 59 60
03c3 64 78 61 64 58 68 66 79 58 65 66 80 84 87 34 39 58 68 62 69 58 68 84 87 68 81 62 66 62 67 70 78 86 104 70 78 66 80 84 87 67 75 79 85 62 69 65 74 59 60 58 69 56 55 66 71 66 66 87 92 63 63 94 110
03e3 84 84 76 84 66 72 80 93 62 75 69 74 61 66 77 79 63 68 70 76 62 72 62 69 54 59 67 75 64 72 55 60 30 38 79 85 62 65 62 65 61 74 64 72 70 74 87 100 66 74 64 72 71 70 70 74 71 70 64 69 64 69 79 88
0403 61 64 70 74 64 73 30 38 30 38 35 43 110 116 105 113 79 88 71 82 75 84 61 78 76 84 69 78 69 77 69 77 61 64 79 90 64 69 108 123 65 72 75 84 75 84 71 82 76 84 87 100 76 84 79 85 76 84 61 74 70 74 62 69
0423 61 78 87 100 69 78 78 93 69 81 107 124 110 133 84 94 89 104 69 77 70 74 108 118 70 77 62 68 62 70 59 64 53 53 70 81 62 68 91 100 54 59 65 71 65 71 61 68 64 74 76 82 66 70 62 69 66 70 64 72 55 60 59 58
0443 60 66 86 100 60 65 69 75 60 69 92 107 95 111 71 76 79 91 59 64 55 60 85 98 61 65 62 68 62 68 63 72 53 53 55 60 53 60 28 35 29 35 30 38 91 100 90 96 66 74 61 68 65 71 60 66 66 70 94 110 84 87 78 85
0463 68 74 95 102 75 84 88 100 79 84 116 136 101 113 79 85 62 69 103 124 83 101 64 70 55 56 86 108 88 107 79 85 62 69 79 85 67 70 79 85 67 70 100 115 91 105 96 108 76 87 118 141 103 118 94 110 84 87 70 74 55 60 51 66
0483 0 0 0 0 0 0 0 0 0 0 42 42 42 42 78 96 68 81 69 77 59 62 61 74 64 72 61 64 53 53 68 67 60 55 63 81 53 67 108 123 91 100 65 72 54 59 72 81 61 68 71 82 61 68 71 82 61 68 86 102 84 83 76 96
04a3 67 81 102 111 88 88 109 128 92 102 88 96 70 86 70 74 55 60 62 69 59 58 62 75 60 66 62 75 60 66 69 78 60 65 94 112 81 101 69 91 60 75 69 81 60 69 69 81 64 72 95 103 73 81 95 103 73 81 30 38 108 123 91 100
04c3 66 78 61 63 78 96 68 81 76 84 67 70 78 96 69 81 69 81 60 69 89 112 78 94 28 35 69 78 62 68 69 78 62 68 98 109 99 105 64 69 62 68 79 85 62 68 79 85 62 68 108 123 91 100 65 72 54 59 67 78 58 65 75 84
04e3 65 71 75 84 65 71 79 85 62 69 79 85 62 69 79 85 62 69 70 74 55 60 61 78 60 66 61 78 60 66 61 78 60 66 69 81 60 69 61 64 53 53 89 104 79 91 68 67 60 55 69 78 60 65 69 78 60 65 69 77 59 61 101 116
0503 90 90 98 112 87 92 68 83 59 70 108 125 96 102 112 129 97 102 78 84 66 64 78 94 72 81 62 70 55 56 76 84 64 74 117 129 100 107 90 107 87 98 104 109 99 102 79 85 64 72 99 111 82 93 71 82 61 68 109 127 91 106 109 128
0523 92 102 80 96 69 81
0531 77 82 74 73 76 73 76 74 74 73 78 74 65 66 74 73 86 91 76 73 70 67 54 56 93 97 87 79 74 72 72 66 77 73 76 72 77 71 80 78 73 69 73 72 76 71 74 74 72 68 81 87 77 72 80 78 74 74 76 72 71 70 70 67
0551 75 70 54 58 82 84 76 70 79 80 79 86
0559 31 33 32 35 24 31 37 38 24 33 41 47 50 47
0561 98 94 64 65 66 71 67 71 64 65 65 70 52 57 64 65 74 76 66 71 64 65 31 41 98 99 63 64 64 65 64 65 61 61 66 71 63 65 65 70 30 34 66 71 50 49 64 65 41 38 98 94 56 58 65 67 64 65 65 70 98 94 64 65
0581 64 65 45 48 98 94 64 71 61 65 81 82 82 82
0589 34 36 37 38
05b0 0 0 0 0 0 0 0 0 0 0 0 0 0 0 0 0 0 0 0 0 0 0 0 0 0 0 0 0 37 42 0 0 30 38 0 0 0 0 30 38
05c6 45 50 0 0
05d0 67 73 58 61 42 45 55 59 66 69 28 35 35 41 66 69 65 68 23 30 54 58 53 57 57 61 67 70 68 73 28 35 41 46 65 68 63 67 64 68 63 66 54 67 60 66 71 74 57 61 71 76 66 69
05f0 48 67 43 57 34 52 42 45 65 71
0606 64 67 64 67
0609 76 89 98 116
060c 33 38
0615 0 0
061b 32 40 0 0
061f 54 58
0621 48 52 36 41 32 39 57 68 32 39 85 103 32 39 100 107 55 62 100 107 100 107 67 75 67 75 67 75 54 59 54 59 61 68 61 68 129 143 129 143 124 138 124 138 96 109 96 109 61 72 60 72
0640 32 37 105 121 85 92 86 95 77 91 68 80 78 91 55 71 57 68 85 103 85 103 0 0 0 0 0 0 0 0 0 0 0 0 0 0 0 0 0 0 0 0 0 0
0657 0 0
065a 0 0
0660 54 62 54 62 54 62 54 62 54 62 54 62 54 62 54 62 54 62 54 62 54 62 33 38 32 38 55 55 100 107 85 92 0 0
0674 30 30
0679 100 107 100 107 100 107 100 107 100 107 100 107 100 107 100 107 67 75 67 75 67 75 67 75 67 75 67 75 67 75 54 59 54 59 54 59 54 59 54 59 54 59 54 59 54 59 54 59 61 68 61 68 61 68 61 68 68 80 61 68 61 68 61 68
0699 61 68 129 143 129 143 129 143 124 138 124 138 96 109 61 72 105 121 105 121 105 121 105 121 105 121 105 121 85 92 85 92 99 104 107 129 99 104 86 95 86 95 86 95 99 104 99 104 99 104 99 104 99 104 99 104 77 91 77 91 77 91 77 91
06b9 78 91 78 91 78 91 78 91 78 91 70 94 67 75 55 62
06c6 57 68 57 68 57 68
06cb 57 68 85 103
06ce 85 103
06d0 85 103
06d5 55 62
06f0 54 62 54 62 54 62 54 62 54 62 54 62 54 62 54 62 54 62 54 62
07c0 64 70 64 70 64 70 64 70 64 70 64 70 64 70 64 70 64 70 64 70 30 37 60 57 45 57 62 68 68 72 68 72 62 62 68 72 85 93 46 58 46 83 58 65 64 71 37 47 98 105 50 53 81 85 68 72 65 68 76 94 55 65 75 73
07e0 50 53 65 68 62 60 55 65 55 65 55 65 62 60 62 60
07eb 88 88 88 88 88 88 88 88 88 88 88 88 88 88 88 88 88 88 32 38 32 38
07f8 56 70 56 70 39 44
0e3f 64 70
0e81 68 79 70 75
0e84 69 75
0e87 49 57 63 75
0e8a 70 77
0e8d 69 77
0e94 67 71 65 71 65 77 66 82
0e99 66 74 63 73 63 73 75 93 77 83 69 87 69 87
0ea1 71 84 69 77 69 77
0ea5 65 77
0ea7 64 72
0eaa 71 83 82 104
0ead 64 73 69 83 79 94 64 69 0 0 54 61 97 109 0 0 0 0 0 0 0 0 0 0 0 0
0ebb 0 0 0 0 67 70
0ec0 38 52 66 87 49 56 55 65 50 65
0ec6 68 76
0ec8 0 0 0 0 0 0 0 0 0 0 0 0
0ed0 64 78 65 78 65 70 70 89 63 73 63 73 75 90 68 79 68 78 68 91
0edc 103 137 103 137
10a0 88 88 74 74 68 68 84 84 62 62 77 77 76 76 92 92 46 46 62 62 85 85 89 89 63 63 86 86 79 79 63 63 92 92 63 63 63 63 86 86 87 87 73 73 63 63 63 63 63 63 62 62 82 82 88 88 62 62 63 63 63 63 73 73
10c0 85 85 60 60 69 69 60 60 60 60 74 74
10d0 51 56 52 57 59 63 82 84 51 56 52 57 51 56 81 83 52 57 52 56 107 108 53 57 53 57 79 82 51 56 52 57 80 83 53 57 66 71 53 60 83 86 52 56 79 82 52 57 52 56 53 57 58 63 53 57 52 56 52 57 53 57 46 54
10f0 51 56 52 56 51 56 51 56 52 56 56 59 83 86 56 61 51 57 58 63 51 56 45 45 33 33
1401 69 78 69 78 69 78 69 78 77 91 77 91 77 91
1409 77 91 77 91 77 91 84 102 84 101 84 102 84 101 84 102 84 101 97 115 101 114 97 115 101 114 77 91 97 115 101 115 97 115 101 115 77 91
141d 26 31 55 53 43 43 43 43 39 40 39 40 40 40 39 40 47 57 39 48 26 31 39 40 39 40 39 40 109 122 91 99 96 122 112 130 69 78 69 78 69 78 69 78 73 89 73 89 73 89
1437 73 89 73 89 73 89 84 102 78 101 84 102 84 101 84 102 84 101 97 115 101 114 97 115 101 114 97 115 101 115 97 115 101 115 73 89 51 58 20 23
144c 74 82 74 82 74 82 74 82 73 82 73 82 73 82
1454 73 82 73 82 73 82 93 106 89 105 93 106 89 105 93 106 89 105 93 106 91 106 93 106 91 106 95 106 91 106 95 106 91 106 95 106 44 49 88 101 88 101 87 103 90 102 63 75 63 75 63 75 63 75 63 75 63 75 63 75 63 75 63 75
1474 86 103 78 98 82 98 82 98 82 98 82 98 86 103 78 98 86 103 78 98 82 98 82 98 82 98 82 98 82 98 41 51 41 51 76 94 78 94 76 94 78 94 63 75 63 75 63 75 63 75 63 75 63 75 63 75 63 75 63 75 86 103 78 98
1494 82 103 82 98 82 103 82 98 86 103 78 98 86 103 78 98 82 103 82 98 82 103 82 98 82 103 44 51 44 51 61 63 56 63 56 63 56 63 61 63 61 63 61 63 56 63 56 63 75 89 77 86 75 87 77 88 75 87 77 88 75 89 77 88
14b4 75 89 77 88 75 87 77 88 75 87 77 88 75 87 39 44 51 55 39 44
14c0 86 99 86 99 86 99 86 99 86 94 86 94 86 94 86 94 86 94 107 124 104 125 106 120 86 123 106 120 86 123 86 94 60 66 46 50 60 66 86 99 86 99 86 99 86 99 86 94 86 94 86 94 86 94 86 94 107 124 104 125 106 129 103 123
14e0 106 129 103 123 107 123 104 122 107 123 104 122 109 129 103 123 109 129 103 123 60 66
14ec 73 89 61 73 65 74 61 73 61 73 61 73 61 73 61 73 61 73 61 73 84 100 76 96 80 97 78 99 80 97 78 99 84 100 76 96 84 100 76 96 80 97 78 99 80 97 78 99 80 97 42 50 43 46 42 50
1510 72 93 72 93 72 93 90 114 90 114 90 114 90 114 91 121 88 121 91 121 88 121 91 121 88 121 115 144 110 142 115 144 110 142 115 144 110 142 115 144 110 142 65 75 63 78 63 78 63 78 63 78 63 78 63 78 63 78 63 78 63 78 85 101
1530 79 101 82 102 82 100 82 102 82 100 85 101 79 101 85 101 79 101 82 102 82 100 82 102 82 100 82 102 42 50
1540 39 40 49 51 92 104 92 104 92 98 92 98 92 98 92 98 61 74 61 74 61 74 61 74 61 74 61 74 84 101 76 96 42 50
1552 73 89 69 78 69 78 69 78 69 78 73 93 73 93 73 93 73 93 93 118 101 115 51 61 74 82 74 82 74 82 74 82 74 82 74 82 73 82 73 82 73 82 73 82 95 106 91 106 51 55
1574 84 98 84 98 84 98 84 98 84 98 84 98 84 98 57 62 76 84 49 51 105 124 105 124 105 124 105 124 105 124 105 124 105 124 83 99
158a 84 98 84 98 84 98 84 98 126 160 126 160 126 160 101 130 101 130 126 160 126 160 70 85 108 128
15a0 86 99 86 99 86 94 86 94 86 94 86 94 60 66 65 78 65 78 65 78 65 78 65 78 65 78 65 78 42 50 63 75
15de 77 83
15e1 77 83
1646 47 50 47 50
166e 45 42 105 124 131 160 164 202 164 202 138 173 138 168 164 202 164 202
1680 50 57 52 66 74 97 96 128 117 159 139 190 52 65 74 96 96 128 117 158 139 190 52 59 74 90 96 121 118 152 140 183 52 66 74 97 95 128 117 159 139 190 52 59 78 96 81 81 123 126 117 158 71 76 52 65 52 65
17b4 0 0 0 0
180b 0 0 0 0 0 0 0 0
1d00 60 66 72 84 99 105 59 61 55 60 61 68 61 68 50 56 55 56 28 35 40 50 58 69 59 56 76 82 65 71 62 69 55 60 69 67 69 67 69 67 103 110 52 60 62 69 62 69 53 56 61 65 61 65 59 58 58 64 74 74 95 95 64 70
1d20 60 66 82 93 53 59 53 65 54 59 75 81 59 54 60 66 57 70 53 56 60 79 64 74 44 49 62 69 44 48 47 54 49 53 40 44 40 44 49 52 48 53 19 24 22 27 43 51 36 41 55 63 48 53 48 53 50 54 44 51 38 47 44 49
1d40 39 43 47 52 63 70 40 46 40 46 41 48 65 72 43 48 41 48 42 48 42 48 37 39 36 39 41 48 18 22 43 49 63 67 41 46 42 49 38 42 42 49 42 49 43 48 30 39 41 46 47 47 63 67 42 51 47 51 41 46 38 43 39 44
1d60 42 50 37 41 18 22 26 32 41 46 42 51 41 46 38 43 42 46 42 50 37 41 98 105
1d77 64 72 48 53
1d7b 38 55 40 38 67 75 59 65 66 72
1d85 28 52
1d9b 41 48 38 42 38 42 42 49 37 39 30 38 25 35 41 48 41 46 27 35 25 29 27 35 27 35 32 44 25 33 24 33 38 38 63 67 63 67 43 57 48 57 41 45 42 49 42 55 37 43 30 40 30 39 51 59 42 50 37 40 41 46 42 51
1dbb 37 42 44 53 37 47 40 46 42 43
1dc4 0 0 0 0 0 0 0 0 0 0 0 0
1e00 69 78 62 68 69 77 64 72 69 77 64 72 69 77 64 72 70 74 55 60 77 83 64 72 77 83 64 72 77 83 64 72 77 83 64 72 77 83 64 72 64 69 62 68 64 69 62 68 64 69 62 68 64 69 62 68 64 69 62 68 58 69 38 45
1e20 78 83 64 72 76 84 64 72 76 84 64 72 76 84 65 72 76 84 64 72 76 84 64 72 33 38 33 35 30 38 29 36 68 81 58 69 68 81 58 69 68 81 58 69 56 64 29 35 56 64 30 35 56 64 30 35 56 64 32 37 87 100 98 105
1e40 87 100 98 105 87 100 98 105 75 84 64 72 75 84 64 72 75 84 64 72 75 84 64 72 79 85 62 69 79 85 62 69 79 85 62 69 79 85 62 69 61 74 64 72 61 74 64 72 70 77 42 50 70 77 42 50 70 77 42 50 70 77 42 50
1e60 64 73 53 60 64 73 53 60 64 73 53 60 64 73 53 60 64 73 53 60 62 69 40 48 62 69 40 48 62 69 40 48 62 69 40 48 74 82 64 72 74 82 64 72 74 82 64 72 74 82 64 72 74 82 64 72 69 78 60 66 69 78 60 66
1e80 99 111 82 93 99 111 82 93 99 111 82 93 99 111 82 93 99 111 82 93 69 78 60 65 69 78 60 65 62 75 60 66 69 73 53 59 69 73 53 59 69 73 53 59 64 72 40 48 82 93 60 66 68 76 38 45 38 47 38 45 77 90 62 69
1ea0 69 78 62 68 69 78 62 68 69 78 62 68 69 78 62 68 69 78 62 68 69 78 62 68 69 78 62 68 69 78 62 68 69 78 62 68 69 78 62 68 69 78 62 68 69 78 62 68 64 69 62 68 64 69 62 68 64 69 62 68 64 69 62 69
1ec0 64 69 62 68 64 69 62 69 64 69 62 68 64 69 62 68 30 38 28 35 30 38 28 35 79 85 62 69 79 85 62 69 79 85 62 69 79 85 62 69 79 85 62 69 79 85 62 69 79 85 62 69 92 88 62 71 92 88 62 71 92 88 62 71
1ee0 92 88 62 71 92 88 62 71 74 82 64 72 74 82 64 72 86 84 68 74 86 84 68 74 86 84 68 74 86 84 68 74 86 84 68 74 62 75 60 66 62 75 60 66 62 75 60 66 62 75 60 66 77 96 48 65
1f00 66 69 66 69 66 69 66 69 66 69 66 69 66 69 66 69 69 78 69 78 88 105 88 105 77 94 81 97 71 84 75 86 55 56 55 56 55 56 55 56 55 56 55 56
1f18 72 80 72 80 97 110 98 110 90 103 93 106
1f20 64 72 64 72 64 72 64 72 64 72 64 72 64 72 64 72 84 95 84 96 109 126 109 125 103 118 106 121 94 106 95 107 34 39 34 39 38 44 39 45 37 45 39 45 37 40 37 40 38 49 38 49 64 78 64 79 58 72 60 74 49 61 50 61
1f40 62 69 62 69 62 69 62 69 62 69 62 69
1f48 81 90 85 94 110 123 110 123 94 106 98 109
1f50 58 68 58 68 58 68 58 68 58 68 58 68 58 68 58 68
1f59 79 94
1f5b 100 120
1f5d 102 121
1f5f 90 106 84 87 84 87 84 87 84 87 84 87 84 87 84 87 84 87 81 91 85 96 109 125 110 126 95 108 98 111 93 103 96 108 66 69 66 69 55 56 55 56 64 72 66 72 40 42 34 39 62 69 62 69 58 68 58 68 84 87 84 87
1f80 66 69 66 69 66 69 66 69 66 69 66 69 66 69 66 69 69 78 69 78 88 105 88 105 77 94 81 97 71 84 75 86 64 72 64 72 64 72 64 72 64 72 64 72 64 72 64 72 84 95 84 96 109 126 109 125 103 118 106 121 94 106 95 107
1fa0 84 87 84 87 84 87 84 87 84 87 84 87 84 87 84 87 81 91 85 96 109 125 110 126 95 108 98 111 93 103 96 108 66 69 66 69 66 69 66 69 66 69
1fb6 66 69 66 69 69 78 69 78 72 88 70 80 69 78 50 50 50 50 50 50 50 50 50 50 64 72 64 72 66 72
1fc6 64 72 64 72 81 94 76 87 94 109 88 103 76 84 50 50 50 50 50 50 35 39 36 39 36 43 34 39
1fd6 36 39 36 40 31 38 30 38 48 63 42 59
1fdd 50 50 50 50 50 50 58 68 58 68 58 68 58 68 64 72 64 72 58 68 58 68 62 75 62 75 85 104 84 102 69 84 50 50 50 50 50 50
1ff2 84 87 84 87 84 87
1ff6 84 87 84 87 95 107 82 91 93 109 85 93 77 85 50 50 50 50
2000 50 50 100 100 50 50 100 100 33 33 25 25 17 17 64 70 32 38 20 20 10 10 0 0 0 0 0 0 0 0 0 0 42 42 37 42 64 70 50 50 100 100 100 100 50 50 52 50 32 42 32 38 32 38 32 38 52 68 52 66 55 66 52 66
2020 50 50 50 50 59 64 59 64 34 34 67 67 100 100 37 42
202a 0 0 0 0 0 0 0 0 0 0 20 20 135 144 174 189 23 27 38 45 52 63 23 27 38 45 52 63 34 74 40 42 40 42 84 98 49 63 54 58 52 50 90 90 90 90 33 39 100 103 50 50 54 57 40 46 40 46 93 104 74 83 74 83
204a 50 52 64 64 50 50 50 50 50 53 34 40 90 90 50 53 45 56 100 100 90 90 84 84 59 69 67 82 84 84 84 84 32 38 80 88 84 84 32 38 32 38 23 23 0 0 0 0 0 0 0 0 0 0
2066 0 0 0 0 0 0 0 0 0 0 0 0 0 0 0 0 0 0 0 0 41 44 18 22
2074 41 44 41 44 41 44 41 44 41 44 41 44 53 53 53 53 53 53 25 29 25 29 40 46 41 44 41 44 41 44 41 44 41 44 41 44 41 44 41 44 41 44 41 44 53 53 53 53 53 53 25 29 25 29
2090 40 46 42 48 42 49 45 42 42 48 41 46 43 49 17 22 63 67 40 46 43 48 38 39 30 39
20a0 88 93 64 70 64 70 64 70 64 70 98 105 64 70 128 152 108 121 99 111 79 91 64 70 64 72 64 70 64 70 128 140 64 70 64 70 64 70 64 70 78 86 64 70
20b8 64 70 64 70 64 70
20bd 64 70
20d0 0 0 0 0 0 0 0 0 0 0 0 0 0 0 0 0 0 0
20db 0 0 0 0 0 0 0 0 0 0
20e1 0 0
20e4 0 0 0 0 0 0
20e8 0 0 0 0 0 0 0 0 0 0 0 0 0 0 0 0 0 0
2100 102 112 102 118 70 74 113 122 67 90 102 110 107 115 62 62 70 70 96 109 70 70 99 108 76 92 85 89 64 72 64 72 47 60 70 70 73 86 43 49 82 98 81 84 104 121 100 100 70 70 71 75 79 85 80 94 82 82 80 81 90 90 69 71
2120 102 102 108 129 100 100 69 76 75 76 58 58 77 85 77 85 62 77 34 34 68 81 69 78 79 93 71 82 86 86 60 64 61 73 79 87 58 69 107 119 47 47 75 80 68 74 47 50 65 69 38 38 93 95 120 136 71 79 73 78 66 66 85 87
2140 82 84 78 78 56 56 56 64 62 77 82 83 71 76 62 68 36 36 47 50
214b 78 88
214e 53 55
2150 97 104 97 104 138 149 97 104 97 104 97 104 97 104 97 104 97 104 97 104 97 104 97 104 97 104 97 104 97 104 76 82 30 38 50 66 69 95 93 110 69 78 93 110 112 139 132 168 92 113 69 78 94 113 114 141 56 64 70 74 77 83 87 100
2170 28 35 46 61 64 88 82 99 60 66 82 97 100 123 118 150 82 97 60 65 83 97 101 124 28 35 55 60 64 72 98 105 125 129 77 83 125 129 71 74 55 60 70 74
2189 97 104
2190 84 84 84 84 84 84 84 84 84 84 84 84 84 84 84 84 84 84 84 84 84 84 84 84 84 84 84 84 84 84 84 84 84 84 84 84 84 84 84 84 84 84 84 84 84 84 84 84 84 84 84 84 84 84 84 84 84 84 84 84 84 84 84 84
21b0 84 84 84 84 84 84 84 84 84 84 84 84 84 84 84 84 84 84 84 84 84 84 84 84 84 84 84 84 84 84 84 84 84 84 84 84 84 84 84 84 84 84 84 84 84 84 84 84 84 84 84 84 84 84 84 84 84 84 84 84 84 84 84 84
21d0 84 84 84 84 84 84 84 84 84 84 84 84 84 84 84 84 84 84 84 84 84 84 84 84 84 84 84 84 84 84 84 84 84 84 84 84 84 84 84 84 84 84 84 84 84 84 84 84 84 84 84 84 84 84 84 84 84 84 84 84 84 84 84 84
21f0 84 84 84 84 84 84 84 84 84 84 84 84 84 84 84 84 84 84 84 84 84 84 84 84 84 84 84 84 84 84 84 84 69 78 64 70 52 55 64 69 64 69 88 86 68 70 68 70 88 90 88 90 72 75 88 90 88 90 72 75 64 64 76 79
2210 76 79 68 72 84 84 84 84 84 70 34 37 64 70 84 84 63 63 63 38 64 67 64 67 64 67 72 72 84 84 84 84 90 90 90 90 84 84 50 50 50 50 50 50 50 50 74 82 74 82 74 82 74 82 53 61 79 93 106 130 53 57 79 98
2230 106 132 53 62 53 60 53 59 64 70 64 70 27 30 64 70 84 84 84 84 84 84 84 84 84 84 84 84 84 84 84 84 38 38 84 84 84 84 84 84 84 84 84 84 84 84 84 84 84 84 84 84 84 84 84 84 84 84 84 84 84 84 84 84
2250 84 84 84 84 84 84 84 84 100 107 100 107 84 84 84 84 84 84 84 84 84 84 84 84 84 84 84 84 84 84 84 84 84 84 84 84 84 84 84 84 84 84 84 84 84 84 84 84 84 85 84 85 105 105 105 105 47 50 84 84 84 84 84 84
2270 84 84 84 84 84 84 84 84 84 84 84 84 84 84 84 84 84 84 84 84 84 84 84 84 84 84 84 84 84 84 84 84 84 84 84 84 84 84 84 84 84 84 84 84 84 84 84 84 84 84 84 84 84 84 84 84 74 82 74 82 74 82 84 84
2290 84 84 84 84 84 84 79 80 79 80 84 84 84 84 84 84 84 84 84 84 84 84 84 84 84 84 84 84 84 84 84 84 84 84 84 84 88 92 88 92 88 92 88 92 53 55 53 55 88 92 88 92 88 92 88 92 88 92 88 92 88 92 88 92
22b0 84 84 84 84 84 84 84 84 84 84 84 84 100 100 100 100 84 84 84 84 53 55 74 82 74 82 74 82 84 84 84 84 83 85 83 85 83 85 83 85 63 63 32 38 63 63 84 84 100 100 100 100 100 100 100 100 100 100 84 84 74 82 74 82
22d0 84 84 84 84 84 84 84 84 84 84 84 84 84 84 84 84 143 143 143 143 84 84 84 84 84 84 84 84 84 84 84 84 84 84 84 84 84 84 84 84 84 84 84 84 84 84 84 84 84 84 84 84 84 84 84 84 84 84 84 84 100 100 100 100
22f0 100 100 100 100 100 116 88 90 72 75 88 90 88 90 72 75 88 90 88 90 100 116 88 90 72 75 88 90 72 75 88 90 61 61 61 61 64 72 84 84 84 84 84 84 84 84 49 49 40 46 40 46 40 46 40 46 81 81 81 81 81 81 81 81
2310 84 84 52 54 61 61 61 61 61 61 61 61
2318 100 93 84 84
231c 47 47 47 47 47 47 47 47 53 61 53 61 106 106 106 106 116 116 116 116 142 142 116 116 145 145 42 42 42 42 142 142 88 88
2335 61 61 61 61 61 61 61 61 61 61 61 61 61 61 61 61 61 61 61 61 61 61 61 61 61 61 61 61 61 61 61 61 61 61 61 61 61 61 61 61 61 61 61 61 61 61 61 61 61 61 61 61 61 61 61 61 61 61 61 61 61 61 61 61
2355 61 61 61 61 61 61 61 61 61 61 61 61 61 61 61 61 61 61 61 61 63 63 61 61 61 61 61 61 61 61 61 61 61 61 61 61 61 61 61 61 61 61 61 61 61 61 61 61 61 61 61 61 61 61 61 61 61 61 61 61 34 39 64 72
2375 84 87 61 61 61 61 61 61 61 61 66 69
237d 76 87
2380 61 61 61 61 61 61 61 61
2387 116 116 61 61 61 61 61 61 61 61
2394 88 88 61 61
239b 50 50 50 50 50 50 50 50 50 50 50 50 50 50 50 50 50 50 50 50 50 50 50 50 75 75 75 75 75 75 75 75 75 75 75 75 75 75 53 61
23b2 143 143 143 143 38 42 38 42
23b7 77 77
23ce 84 84 95 95 23 23
23dc 57 61 57 61 56 60 56 60 58 62 58 62
23e3 88 88
23e5 77 77
23e8 64 70
2422 70 80 64 72
2460 90 85 90 85 90 85 90 85 90 85 90 85 90 85 90 85 90 85 90 85
2500 63 63 63 63 61 61 61 61 61 61 61 61 61 61 61 61 61 61 61 61 61 61 61 61 62 62 62 62 62 62 62 62 62 62 62 62 62 62 62 62 62 62 62 62 62 62 62 62 62 62 62 62 62 62 62 62 62 62 62 62 62 62 62 62
2520 62 62 62 62 62 62 62 62 62 62 62 62 62 62 62 62 62 62 62 62 62 62 62 62 63 63 63 63 63 63 63 63 63 63 63 63 63 63 63 63 63 63 63 63 63 63 63 63 63 63 63 63 63 63 63 63 63 63 63 63 63 63 63 63
2540 63 63 63 63 63 63 63 63 63 63 63 63 63 63 63 63 63 63 63 63 63 63 63 63 61 61 61 61 61 61 61 61 63 63 61 61 62 62 62 62 62 62 62 62 62 62 62 62 62 62 62 62 62 62 62 62 62 62 62 62 62 62 62 62
2560 62 62 62 62 62 62 62 62 63 63 63 63 63 63 63 63 63 63 63 63 63 63 63 63 63 63 62 62 62 62 62 62 62 62 69 69 69 69 69 69 62 62 61 61 62 62 61 61 62 62 61 61 62 62 61 61 63 63 61 61 63 63 61 61
2580 79 79 79 79 79 79 79 79 79 79 79 79 79 79 79 79 79 79 78 78 78 78 78 78 78 78 78 78 78 78 78 78 78 78 77 77 77 77 77 77 79 79 78 78 78 78 78 78 78 78 79 79 79 79 79 79 79 79 78 78 79 79 79 79
25a0 95 95 95 95 95 95 95 95 95 95 95 95 95 95 95 95 95 95 95 95 68 68 68 68 95 95 95 95 56 56 56 56 77 77 77 77 77 77 77 77 51 51 51 51 77 77 77 77 51 51 51 51 77 77 77 77 77 77 77 77 51 51 51 51
25c0 77 77 77 77 51 51 51 51 77 77 77 77 77 77 77 77 77 77 88 88 50 50 88 88 88 88 88 88 88 88 88 88 88 88 88 88 88 88 88 88 88 88 88 88 53 53 53 53 80 85 98 98 98 98 98 98 39 39 39 39 39 39 39 39
25e0 88 77 88 77 77 77 77 77 77 77 77 77 59 64 95 95 95 95 95 95 95 95 95 95 77 77 77 77 77 77 112 112 95 95 95 95 95 95 95 95 88 88 88 88 88 88 88 88 77 77 77 77 77 77 83 83 83 83 74 74 74 74 77 77
2600 90 90 100 100 90 90 90 90 90 90 90 90 90 90 58 58 90 90 90 90 89 89 89 89 68 68 102 102 125 125 126 126 90 90 90 90 90 90 54 54 90 90 90 90 90 90 90 90 90 90 90 90 90 90 90 90 90 90 61 61 90 90 61 61
2620 90 90 90 90 90 90 90 90 67 67 75 75 65 65 79 79 55 55 90 90 90 90 90 90 72 72 90 90 90 90 90 90 90 90 90 90 90 90 90 90 90 90 90 90 90 90 90 90 90 90 105 105 105 105 105 105 90 90 90 90 90 90 62 62
2640 74 74 74 74 90 90 90 90 90 90 90 90 90 90 90 90 90 90 90 90 90 90 90 90 90 90 90 90 90 90 90 90 90 90 90 90 90 90 90 90 90 90 90 90 90 90 90 90 90 90 90 90 90 90 90 90 90 90 90 90 90 90 90 90
2660 90 90 90 90 90 90 90 90 90 90 90 90 90 90 90 90 90 90 48 48 64 64 90 90 90 90 48 48 36 36 49 49 75 75 77 77 90 90 90 90 90 90 90 90 90 90 90 90 90 90 90 90 90 90 90 90 90 90 90 90 90 90 90 90
2680 87 87 87 87 87 87 87 87 87 87 87 87 90 90 90 90 90 90 90 90 90 90 90 90 90 90 90 90 90 90 90 90 90 90 90 90 90 90 90 90 90 90 55 55 90 90 90 90 90 90 90 90 90 90 90 90 90 90
269e 90 90 90 90 90 90 71 71 101 101 109 109 118 118 91 91 84 84 84 84 84 84 84 84 84 84 84 84 84 84 84 84 84 84 84 84 85 85 84 84 74 74 74 74 74 74 74 74 85 85 74 74 74 74
26c0 84 84 84 84 84 84 84 84
26e2 74 74
2701 84 84 84 84 84 84 84 84
2706 84 84 84 84 84 84 84 84
270c 84 84 84 84 84 84 84 84 84 84 84 84 84 84 84 84 84 84 84 84 84 84 84 84 84 84 84 84 84 84 84 84 84 84 84 84 84 84 84 84 84 84 84 84 84 84 84 84 84 84 84 84 84 84 84 84
2729 84 84 84 84 84 84 84 84 84 84 84 84 84 84 84 84 84 84 84 84 84 84 84 84 84 84 84 84 84 84 84 84 84 84 84 84 84 84 84 84 84 84 84 84 84 84 84 84 84 84 84 84 84 84 84 84 84 84 84 84 84 84 84 84
2749 84 84 84 84 84 84
274d 90 90
274f 90 90 90 90 90 90 90 90
2756 90 90
2758 84 84 84 84 84 84 33 35 33 35 54 59 54 59
2761 84 84 84 84 84 84 84 84 84 84 84 84 84 84 84 84 84 84 84 84 84 84 84 84 84 84 84 84 84 84 84 84 84 84 84 84 84 84 84 84 84 84 90 85 90 85 90 85 90 85 90 85 90 85 90 85 90 85 90 85 90 85 84 84
2781 84 84 84 84 84 84 84 84 84 84 84 84 84 84 84 84 84 84 84 84 84 84 84 84 84 84 84 84 84 84 84 84 84 84 84 84 84 84 84 84
2798 84 84 84 84 84 84 84 84 84 84 84 84 84 84 84 84 84 84 84 84 84 84 84 84 84 84 84 84 84 84 84 84 84 84 84 84 84 84 84 84 84 84 84 84 84 84 84 84
27b1 84 84 84 84 84 84 84 84 84 84 84 84 84 84 84 84 84 84 84 84 84 84 84 84 84 84 84 84 61 61
27c2 79 61
27c5 40 46 40 46
27d8 101 101 101 101 126 126 126 126 96 61 142 142 142 142
27e0 50 50 65 65 74 74 74 74
27e6 50 49 50 49 40 46 40 46 56 73 56 73
27ee 29 29 29 29 84 84 84 84 84 84 84 84 116 116 144 144 144 144 144 144 144 144 144 144 144 144 144 144 144 144 144 144 144 144 144 144 74 79 74 79 74 79 74 79 74 79 74 79 74 79 74 79 74 79 74 79 74 79 74 79 74 79 74 79
280e 74 79 74 79 74 79 74 79 74 79 74 79 74 79 74 79 74 79 74 79 74 79 74 79 74 79 74 79 74 79 74 79 74 79 74 79 74 79 74 79 74 79 74 79 74 79 74 79 74 79 74 79 74 79 74 79 74 79 74 79 74 79 74 79
282e 74 79 74 79 74 79 74 79 74 79 74 79 74 79 74 79 74 79 74 79 74 79 74 79 74 79 74 79 74 79 74 79 74 79 74 79 74 79 74 79 74 79 74 79 74 79 74 79 74 79 74 79 74 79 74 79 74 79 74 79 74 79 74 79
284e 74 79 74 79 74 79 74 79 74 79 74 79 74 79 74 79 74 79 74 79 74 79 74 79 74 79 74 79 74 79 74 79 74 79 74 79 74 79 74 79 74 79 74 79 74 79 74 79 74 79 74 79 74 79 74 79 74 79 74 79 74 79 74 79
286e 74 79 74 79 74 79 74 79 74 79 74 79 74 79 74 79 74 79 74 79 74 79 74 79 74 79 74 79 74 79 74 79 74 79 74 79 74 79 74 79 74 79 74 79 74 79 74 79 74 79 74 79 74 79 74 79 74 79 74 79 74 79 74 79
288e 74 79 74 79 74 79 74 79 74 79 74 79 74 79 74 79 74 79 74 79 74 79 74 79 74 79 74 79 74 79 74 79 74 79 74 79 74 79 74 79 74 79 74 79 74 79 74 79 74 79 74 79 74 79 74 79 74 79 74 79 74 79 74 79
28ae 74 79 74 79 74 79 74 79 74 79 74 79 74 79 74 79 74 79 74 79 74 79 74 79 74 79 74 79 74 79 74 79 74 79 74 79 74 79 74 79 74 79 74 79 74 79 74 79 74 79 74 79 74 79 74 79 74 79 74 79 74 79 74 79
28ce 74 79 74 79 74 79 74 79 74 79 74 79 74 79 74 79 74 79 74 79 74 79 74 79 74 79 74 79 74 79 74 79 74 79 74 79 74 79 74 79 74 79 74 79 74 79 74 79 74 79 74 79 74 79 74 79 74 79 74 79 74 79 74 79
28ee 74 79 74 79 74 79 74 79 74 79 74 79 74 79 74 79 74 79 74 79 74 79 74 79 74 79 74 79 74 79 74 79 74 79 74 79 84 84 84 84 84 84 84 84 84 84 84 84 84 84 84 84 84 84 84 84 84 84 84 84 84 84 84 84
290e 84 84 84 84 84 84 84 84 84 84 84 84 84 84 84 84 84 84 84 84 84 84 84 84 84 84 84 84 84 84 84 84 84 84 84 84 84 84 84 84 84 84 84 84 84 84 84 84 84 84 84 84 84 84 84 84 84 84 84 84 84 84 84 84
292e 84 84 84 84 84 84 84 84 84 84 84 84 84 84 84 84 84 84 84 84 84 84 84 84 84 84 84 84 84 84 84 84 84 84 84 84 69 84 69 84 84 84 84 84 84 84 84 84 84 84 84 84 84 84 84 84 84 84 84 84 84 84 84 84
294e 84 84 84 84 84 84 84 84 84 84 84 84 84 84 84 84 84 84 84 84 84 84 84 84 84 84 84 84 84 84 84 84 84 84 84 84 84 84 84 84 84 84 84 84 84 84 84 84 84 84 84 84 84 84 84 84 84 84 84 84 84 84 84 84
296e 84 84 84 84 84 84 84 84 84 84 84 84 84 84 84 84 84 84 99 104 84 84 84 84 99 96 84 84 84 84 84 84 84 84 84 84
2983 74 76 74 76
2987 61 61 61 61
2997 61 61 61 61
29ce 84 84 100 105 100 105 100 100 100 100 100 100 100 100 100 100
29eb 50 50
29fa 84 84 84 84
2a00 100 100 100 100 100 100 101 101 101 101 101 101 101 101
2a09 101 101
2a0c 133 167 53 57 53 57 53 57 53 57 53 58 53 57 53 57 56 66 53 57 53 57 59 60 53 57 53 57 53 57 53 57 53 57
2a2f 84 84
2a3f 88 88
2a6a 84 84 84 84
2a7d 84 84 84 84 84 84 84 84 84 84 84 84 84 84 84 84 84 84 84 84 84 84 84 84 84 84 84 84 84 84 84 84 84 84 84 84 84 84 84 84 84 84 84 84 84 84 84 84 84 84 84 84 84 84 84 84 84 84 84 84 84 84 84 84
2a9d 84 84 84 84 84 84 84 84
2aae 84 84 84 84 84 84 84 84 84 84 84 84 84 84 84 84 84 84 84 84 84 84 84 84 84 84
2af9 84 84 84 84
2b00 84 84 84 84 84 84 84 84 84 84 84 84 84 84 84 84 84 84 84 84 84 84 84 84 84 84 84 84 84 84 84 84 84 84 84 84 95 95 95 95 95 95 95 95 77 77 77 77 77 77 77 77 95 95
2b1f 87 87 87 87 88 88 88 88 88 88 112 112
2b31 100 100
2b33 142 142
2b53 87 87 87 87
2c60 56 64 28 37 58 66 61 74 70 77 62 68 41 48 76 96 64 81 68 81 58 69 74 77 58 63 79 87 87 100 69 78 79 87 74 78 113 123 97 106 60 66 66 70 57 57 66 79
2c79 42 54 62 69 50 56 19 25 44 49 64 73 69 73
2d00 60 67 60 68 57 67 61 63 59 67 92 104 63 72 96 104 60 65 61 67 96 104 62 68 60 68 93 104 60 69 81 89 94 104 59 69 60 68 93 104 96 104 83 103 60 68 60 68 59 67 60 67 60 66 63 68 93 104 59 68 59 70 59 66
2d20 92 105 60 66 60 66 60 67 65 74 91 102
2d30 65 70 89 95 89 95 69 73 69 73 64 73 57 68 69 78 69 78 64 69 64 69 69 81 88 99 69 77 50 63 69 77 89 95 89 95 31 38 63 75 76 84 66 98 53 68 69 74 65 69 64 69 51 61 96 104 78 78 75 84 63 69 30 38
2d50 78 78 30 38 76 73 64 70 89 95 89 95 76 84 33 38 75 84 89 95 89 95 70 74 77 88 69 78 70 74 63 69 69 78 76 84 64 69 79 85 57 70 79 85
2d6f 52 72
2e18 54 58
2e1f 84 84
2e22 40 46 40 46 40 46 40 46
2e2e 54 58
3000 100 100
3016 52 52 52 52
4dc0 90 90 90 90 90 90 90 90 90 90 90 90 90 90 90 90 90 90 90 90 90 90 90 90 90 90 90 90 90 90 90 90 90 90 90 90 90 90 90 90 90 90 90 90 90 90 90 90 90 90 90 90 90 90 90 90 90 90 90 90 90 90 90 90
4de0 90 90 90 90 90 90 90 90 90 90 90 90 90 90 90 90 90 90 90 90 90 90 90 90 90 90 90 90 90 90 90 90 90 90 90 90 90 90 90 90 90 90 90 90 90 90 90 90 90 90 90 90 90 90 90 90 90 90 90 90 90 90 90 90
a4d0 69 77 61 74 61 74 77 83 62 69 62 69 78 83 68 81 68 81 52 53 70 74 71 74 69 73 58 69 58 69 87 100 75 84 56 64 64 73 70 77 70 77 69 78 69 78 76 84 78 78 52 53 99 111 69 78 62 75 69 77 69 78 69 78
a4f0 64 69 64 69 30 38 79 85 74 82 74 82 56 56 77 83 30 33 30 33 60 68 60 68 30 33 30 33 59 59 59 59
a644 64 73 53 60 36 44 34 45
a64c 118 141 103 118
a650 103 124 91 103
a654 108 118 85 98 98 110 85 96
a662 107 109 92 93 107 110 91 92 118 127 101 100 79 85 62 69 86 104 72 87 136 141 102 111 88 97
a68a 79 97 69 79 62 69 59 58
a694 69 81 64 72
a698 136 141 102 111
a708 50 50 50 50 50 50 50 50 50 50 50 50 50 50 50 50 50 50 50 50 50 50 50 50 50 50 50 50 50 50
a71b 37 40 37 40 26 29 26 29 26 29
a722 39 45 36 40 48 54 48 54 76 84 64 72 89 104 71 86 62 70 55 56 55 64 54 60 63 75 61 71 50 56 53 60 125 135 99 106 121 129 99 107 115 122 99 106 98 108 82 93 98 108 82 93 96 104 82 93 71 70 55 55 68 82 59 71
a746 69 85 40 55 59 69 43 54 81 92 71 82
a74e 136 141 102 111 61 74 64 72 74 95 78 94
a756 79 85 64 72
a764 61 74 64 72 61 74 64 72 71 79 62 72
a77b 62 70 48 54
a780 56 64 28 35 76 87 64 72 62 70 48 54 77 80 56 61
a789 34 40 38 39 41 46 28 31 69 81 49 70
a790 78 93 67 77
a7a0 78 85 64 74 68 82 58 70 75 86 64 74 70 80 42 52 64 75 53 62 86 96
a7f8 58 62 65 69 92 107 58 69 61 74 87 100 30 38 120 133
ef00 33 32 35 34 37 37 37 38 38 38 35 34 33 32 35 34 37 37 37 38 37 37 35 34 33 32 35 34 37 37 37 38 37 37 35 34 33 32 35 34 38 38 37 38 37 37 35 34 33 32 28 29
f000 98 98 98 98 98 98 98 98
f400 58 62 58 62 63 66 89 91 59 63 58 63 66 67 89 90 56 59 58 63 117 117 59 63 59 63 87 90 58 62 59 63 92 93 59 63 74 75 59 64 88 89 59 63 90 91 59 63 59 63 60 63 65 68 59 63 59 63 60 63 59 63 52 58
f420 58 63 59 64 58 62 58 62 59 62 64 68 96 97
f428 94 103 81 85 51 57 51 57 51 57 51 57 51 57 51 57 51 56 51 56 51 56 51 56 52 58 52 58 52 58 79 83 79 83 79 83 79 83 79 83 55 62 55 62 55 62 55 62 55 62 55 62
f5c5 69 69
f6c4 36 39 62 69 65 70 65 73 95 106
f6d1 44 45
f6d4 50 50
fb00 71 82 63 75 63 75 97 112 97 112 69 81 87 102
fb13 121 139 121 139 120 138 119 139 153 172
fb1d 23 30 0 0 34 52 64 67 86 94 78 79 91 92 78 79 85 86 86 87 81 83 88 90 84 84 71 76 71 76 71 76 71 76 67 73 67 73 67 73 58 61 42 45 55 59 66 69 36 44 41 49
fb38 65 68 33 44 54 58 53 57 57 61
fb3e 68 73
fb40 40 46 65 68
fb43 64 68 63 66
fb46 60 66 71 74 57 61 71 76 66 69 28 35 58 61 53 57 63 66 63 72
fb52 95 101 100 107 29 39 33 43 95 101 100 107 29 39 33 43 95 101 100 107 29 39 33 43 95 101 100 107 29 39 33 43 95 101 100 107 29 39 33 43 95 101 100 107 29 39 33 43 104 117 105 121 49 67 53 74 104 117 105 121 49 67 53 74
fb72 65 73 66 74 63 74 67 75 65 73 66 74 63 74 67 75 65 73 66 74 63 74 67 75 65 73 66 74 63 74 67 75 45 52 54 59 45 52 54 59 45 52 54 59 45 52 54 59 53 62 61 68 53 62 61 68 90 103 99 104 49 60 58 61
fb92 90 103 99 104 49 60 58 61 90 103 99 104 49 60 58 61 90 103 99 104 49 60 58 61 74 86 78 91 74 86 78 91 29 39 33 43
fbaa 70 94 65 89 54 71 49 68
fbd3 83 83 86 95 49 60 58 61 53 67 57 68 53 67 57 68 53 67 57 68
fbde 53 67 57 68
fbe4 79 92 85 103 29 39 33 43 29 39 33 43
fbfc 79 92 85 103 29 39 33 43
fe00 0 0 0 0 0 0 0 0 0 0 0 0 0 0 0 0 0 0 0 0 0 0 0 0 0 0 0 0 0 0 0 0
fe20 0 0 0 0 0 0 0 0
fe70 30 35 32 37 30 35 28 36 30 35
fe76 30 35 32 37 30 35 32 37 30 35 32 37 31 35 32 37 30 35 32 37 48 52 36 39 36 41 28 35 32 39 53 67 57 68 28 35 32 39 79 92 85 103 29 39 33 43 28 35 32 39 95 101 100 107 29 39 33 43 53 60 55 62 95 101
fe96 100 107 29 39 33 43 95 101 100 107 29 39 33 43 65 73 66 74 63 74 67 75 65 73 66 74 63 74 67 75 65 73 66 74 63 74 67 75 45 52 54 59 45 52 54 59 53 62 61 68 53 62 61 68 123 138 129 143 85 100 92 104 123 138
feb6 129 143 85 100 92 104 121 135 124 138 86 98 89 101 121 135 124 138 86 98 89 101 93 104 96 109 81 96 84 100 93 104 96 109 81 96 84 100 60 72 59 70 61 70 51 59 60 72 59 70 54 70 51 59 104 117 105 121 49 67 53 74 78 90
fed6 85 92 49 67 53 74 83 92 86 95 49 60 58 61 73 87 77 91 32 39 36 43 62 74 68 80 55 63 60 69 74 86 78 91 29 39 33 43 53 60 55 62 54 71 49 68 53 67 57 68 79 92 85 103 79 92 85 103 29 39 33 43 68 81
fef6 71 84 59 75 62 77 58 75 61 77 58 75 61 77
feff 0 0
fff9 0 0 0 0 0 0 0 0 103 112
10300 76 84 61 67 57 61 61 66 55 59 55 59 44 50 63 69 91 91 29 38 64 69 55 61 143 132 89 87 93 93 91 91 69 75 87 93 59 65 61 67 45 53 70 72 64 67 69 76 69 79 81 86 53 64 56 62 56 62 44 50 76 84
10320 29 38 76 84 69 76 82 86
1d173 0 0 0 0 0 0 0 0 0 0 0 0 0 0 0 0
1d300 90 90 90 90 90 90 90 90 90 90 90 90 90 90 90 90 90 90 90 90 90 90 90 90 90 90 90 90 90 90 90 90 90 90 90 90 90 90 90 90 90 90 90 90 90 90 90 90 90 90 90 90 90 90 90 90 90 90 90 90 90 90 90 90
1d320 90 90 90 90 90 90 90 90 90 90 90 90 90 90 90 90 90 90 90 90 90 90 90 90 90 90 90 90 90 90 90 90 90 90 90 90 90 90 90 90 90 90 90 90 90 90 90 90 90 90 90 90 90 90 90 90 90 90 90 90 90 90 90 90
1d340 90 90 90 90 90 90 90 90 90 90 90 90 90 90 90 90 90 90 90 90 90 90 90 90 90 90 90 90 90 90 90 90 90 90 90 90 90 90 90 90 90 90 90 90 90 90
1d400 96 80 91 85 87 80 94 87 83 77 81 71 90 86 102 95 54 47 67 55 102 90 80 71 118 111 99 92 95 88 84 76 95 88 95 84 76 73 89 75 98 88 96 80 131 115 93 78 90 74 82 73 75 65 80 70 69 61 80 70 71 64 62 49
1d420 80 70 84 73 49 38 52 44 84 71 49 38 117 106 83 73 75 67 80 70 80 70 67 54 64 57 60 47 83 73 79 63 105 89 77 61 78 62 66 57 91 91 86 86 86 86 93 93 89 89 90 90 87 87 107 107 59 59 78 78 98 98 79 79
1d440 122 122 109 109 89 89 85 85 89 89 90 90 78 78 85 85 93 93 92 92 119 119 97 97 86 86 90 90 66 66 70 70 66 66 74 74 67 67 74 74 73 73
1d456 38 38 56 56 67 67 40 40 97 97 67 67 68 68 74 74 67 67 62 62 63 63 51 51 67 67 68 68 94 94 71 71 78 78 71 71 97 97 97 97 92 92 102 102 96 96 96 96 94 94 116 116 68 68 85 85 109 109 83 83 132 132 114 114
1d476 97 97 95 95 97 97 97 97 83 83 92 92 99 99 97 97 132 132 103 103 91 91 96 96 71 71 78 78 72 72 83 83 72 72 80 80 81 81 77 77 47 47 60 60 78 78 49 49 110 110 77 77 76 76 83 83 78 78 70 70 71 71 57 57
1d496 77 77 73 73 102 102 79 79 82 82 76 76 108 108
1d49e 73 73 93 93
1d4a2 76 76
1d4a5 81 81 95 95
1d4a9 112 112 79 79 85 85 84 84
1d4ae 77 77 104 104 99 99 97 97 125 125 96 96 99 99 81 81 88 88 64 64 71 71 89 89
1d4bb 95 95
1d4bd 85 85 65 65 76 76 83 83 54 54 119 119 85 85
1d4c5 75 75 67 67 63 63 59 59 65 65 98 98 86 86 117 117 86 86 80 80 67 67 118 118 91 91 86 86 104 104 81 81 103 103 87 87 108 108 83 83 94 94 111 111 87 87 142 142 125 125 92 92 96 96 95 95 96 96 89 89 115 115 110 110
1d4e5 108 108 139 139 105 105 110 110 91 91 99 99 77 77 81 81 102 102 82 82 107 107 77 77 100 100 72 72 88 88 98 98 63 63 137 137 99 99 77 77 89 89 77 77 78 78 70 70 71 71 110 110 96 96 130 130 95 95 92 92 75 75 95 95
1d505 104 104
1d507 98 98 80 80 86 86 90 90
1d50d 78 78 93 93 86 86 133 133 108 108 100 100 107 107 104 104
1d516 96 96 91 91 95 95 107 107 134 134 94 94 98 98
1d51e 66 66 57 57 49 49 64 64 50 50 50 50 66 66 57 57 45 45 40 40 55 55 37 37 102 102 74 74 56 56 64 64 57 57 60 60 66 66 53 53 74 74 61 61 90 90 57 57 61 61 53 53 75 77 74 78
1d53b 82 83 73 69 68 69 78 83
1d540 40 46 45 45 78 83 66 66 103 105
1d546 79 85
1d54a 64 73 72 70 83 83 73 77 111 109 81 81 72 77
1d552 67 71 71 72 55 60 71 72 62 68 49 53 71 73 74 72 36 35 38 40 66 71 37 37 115 112 74 72 62 69 71 72 71 72 49 53 53 60 47 51 74 72 61 59 92 91 68 69 63 66 59 61 107 107 119 119 91 91 114 114 91 91 97 97
1d572 103 103 102 102 83 83 87 87 106 106 99 99 153 153 123 123 115 115 121 121 119 119 125 125 110 110 103 103 113 113 123 123 153 153 107 107 112 112 86 86 74 74 64 64 55 55 74 74 56 56 56 56 76 76 64 64 53 53 45 45 62 62 41 41
1d592 116 116 85 85 63 63 75 75 65 65 66 66 74 74 57 57 84 84 67 67 102 102 66 66 68 68 60 60 69 72 69 69 70 70 77 77 64 64 58 58 78 78 76 76 45 45 35 35 68 72 56 60 87 87 75 75 79 79 61 62 79 79 70 71
1d5b2 64 64 62 66 74 74 69 72 99 100 69 70 62 66 69 69 62 62 64 64 55 55 64 64 62 62 38 42 64 64 64 64 28 28 30 30 58 62 28 32 98 98 64 64 62 62 64 64 64 64 42 46 53 53 40 41 64 64 60 61 82 82 60 61
1d5d2 60 61 53 53 78 78 77 77 74 74 83 83 69 69 69 69 83 83 84 84 52 52 43 43 81 81 64 64 100 100 84 84 85 85 74 74 85 85 77 77 73 73 69 69 82 82 78 78 111 111 78 78 75 75 73 73 68 68 72 72 60 60 72 72
1d5f2 68 68 45 45 72 72 72 72 35 35 38 38 69 69 35 35 105 105 72 72 69 69 72 72 72 72 50 50 60 60 48 48 72 72 66 66 93 93 65 65 66 66 59 59 74 74 69 69 70 74 77 77 64 68 59 63 78 78 76 77 45 49 46 48
1d612 73 77 56 56 87 88 75 77 79 79 61 65 79 79 70 70 64 65 68 72 74 76 75 79 102 107 75 79 68 72 73 77 62 62 64 64 55 58 64 69 62 62 48 52 64 64 64 64 28 32 40 44 62 66 28 32 98 98 64 64 62 62 64 64
1d632 64 64 47 51 53 55 43 47 64 64 61 65 82 87 63 67 63 67 55 59 84 84 77 77 74 74 83 83 69 69 69 69 83 83 84 84 53 53 54 54 84 84 64 64 100 100 84 84 85 85 74 74 85 85 77 77 73 73 75 75 82 82 84 84
1d652 115 115 87 87 81 81 77 77 68 68 72 72 60 60 73 73 68 68 54 54 72 72 72 72 36 36 49 49 72 72 36 36 105 105 72 72 69 69 73 73 72 72 55 55 60 60 51 51 72 72 68 68 93 93 72 72 69 69 60 60 61 63 61 61
1d672 61 61 61 61 61 61 61 61 61 61 61 61 61 61 61 61 61 64 61 61 61 61 61 61 61 61 61 61 61 61 61 65 61 61 61 63 61 61 61 62 61 65 61 64 61 63 61 62 61 61 61 61 61 61 61 61 61 61 61 61 61 61 61 61
1d692 61 61 61 61 61 63 61 61 61 61 61 61 61 61 61 61 61 61 61 61 61 61 61 61 61 61 61 61 61 65 61 61 61 61 61 61 38 38 56 56
1d6a8 96 80 91 85 81 71 88 78 83 77 82 73 102 95 95 88 54 47 102 90 96 80 118 111 99 92 75 71 95 88 102 95 84 76 95 88 76 71 89 75 85 74 95 88 93 78 106 92 96 90 96 76 87 77 71 67 77 67 75 67 67 61 67 60
1d6c8 76 73 75 67 57 49 84 75 79 71 83 74 79 70 67 60 75 67 83 74 73 67 67 61 81 74 75 68 79 70 98 91 79 66 102 95 104 96 70 54 69 61 94 85 74 66 102 95 73 67 109 96 91 91 86 86 90 90 81 81 89 89 90 90
1d6e8 107 107 89 89 59 59 98 98 91 91 122 122 109 109 89 89 89 89 107 107 85 85 89 89 90 90 85 85 77 77 88 88 97 97 97 97 96 96 87 87 78 78 73 73 66 66 70 70 64 64 71 71 65 65 70 70 39 39 81 81 74 74 72 72
1d708 67 67 73 73 68 68 85 85 74 74 66 66 83 83 66 66 66 66 80 80 88 88 83 83 91 91 66 66 66 66 80 80 79 79 78 78 71 71 97 97 97 97 97 97 96 96 88 88 96 96 96 96 116 116 97 97 68 68 109 109 97 97 132 132
1d728 114 114 89 89 97 97 116 116 95 95 97 97 90 90 92 92 86 86 96 96 103 103 108 108 105 105 94 94 88 88 83 83 75 75 78 78 73 73 77 77 76 76 78 78 50 50 90 90 80 80 83 83 78 78 78 78 76 76 93 93 83 83 72 72
1d748 87 87 78 78 75 75 99 99 93 93 103 103 105 105 73 73 72 72 93 93 82 82 104 104 80 80 108 108 78 78 77 77 64 64 78 78 69 69 73 73 84 84 85 85 38 38 81 81 78 78 100 100 84 84 64 64 85 85 84 84 74 74 85 85
1d768 69 69 69 69 75 75 85 85 78 78 85 85 85 85 70 70 69 69 72 72 69 69 69 69 56 56 60 60 72 72 69 69 39 39 72 72 64 64 74 74 69 69 60 60 69 69 80 80 72 72 60 60 78 78 64 64 68 68 79 79 65 65 80 80
1d788 87 87 55 55 65 65 67 67 75 75 80 80 72 72 87 87 84 84 77 77 69 69 84 84 69 69 77 77 84 84 85 85 38 38 84 84 84 84 100 100 84 84 64 64 85 85 84 84 74 74 85 85 69 69 75 75 81 81 85 85 87 87 87 87
1d7a8 90 90 84 84 70 70 73 73 74 74 69 69 56 56 63 63 72 72 69 69 39 39 72 72 68 68 77 77 69 69 63 63 69 69 80 80 72 72 60 60 79 79 67 67 68 68 79 79 75 75 80 80 87 87 55 55 65 65 67 67 75 75 80 80
1d7c8 72 72 90 90 71 71 63 63
1d7ce 77 70 64 70 70 70 73 70 78 70 70 70 74 70 70 70 75 70 74 70 64 70 64 70 64 70 64 70 64 70 64 70 64 70 64 70 64 70 64 70 64 64 64 64 64 64 64 64 64 64 64 64 64 64 64 64 64 64 64 64 70 70 70 70
1d7ee 70 70 70 70 70 70 70 70 70 70 70 70 70 70 70 70 61 61 61 61 61 61 61 61 61 61 61 61 61 61 61 61 61 61 61 61
1ee00 28 28 95 95 65 69 45 45
1ee05 53 53 53 53 65 69 93 93 79 79 83 83 73 73 62 62 74 74 123 123 60 63 104 104 121 121 78 78 53 53 123 123 95 95 95 95 65 69 45 45 121 121 93 93 60 63 95 95 74 74 104 104 78 78
1ee21 42 42 68 68
1ee24 62 62
1ee27 68 68
1ee29 42 42 61 65 44 44 62 62 42 42 90 90 61 61 49 49 91 91 49 49
1ee34 90 90 42 42 42 42 68 68
1ee39 91 91
1ee3b 54 55
1ee61 66 66 93 93
1ee64 84 84
1ee67 93 93 110 110 66 67 79 83
1ee6c 85 85 66 66 115 115 91 91 79 79 116 116 79 79
1ee74 115 115 66 67 66 67 93 93
1ee79 116 116 110 110 91 91 66 66
1ee7e 79 79
1f030 137 137 137 137 137 137 137 137 137 137 137 137 137 137 137 137 137 137 137 137 137 137 137 137 137 137 137 137 137 137 137 137 137 137 137 137 137 137 137 137 137 137 137 137 137 137 137 137 137 137 137 137 137 137 137 137 137 137 137 137 137 137 137 137
1f050 137 137 137 137 137 137 137 137 137 137 137 137 137 137 137 137 137 137 137 137 137 137 137 137 137 137 137 137 137 137 137 137 137 137 137 137 82 82 82 82 82 82 82 82 82 82 82 82 82 82 82 82 82 82 82 82 82 82 82 82 82 82 82 82
1f070 82 82 82 82 82 82 82 82 82 82 82 82 82 82 82 82 82 82 82 82 82 82 82 82 82 82 82 82 82 82 82 82 82 82 82 82 82 82 82 82 82 82 82 82 82 82 82 82 82 82 82 82 82 82 82 82 82 82 82 82 82 82 82 82
1f090 82 82 82 82 82 82 82 82
1f0a0 103 103 103 103 103 103 103 103 103 103 103 103 103 103 103 103 103 103 103 103 103 103 103 103 103 103 103 103 103 103
1f0b1 103 103 103 103 103 103 103 103 103 103 103 103 103 103 103 103 103 103 103 103 103 103 103 103 104 104 103 103
1f0c1 103 103 103 103 103 103 103 103 103 103 103 103 103 103 103 103 103 103 103 103 103 103 103 103 103 103 103 103 103 103
1f0d1 103 103 103 103 103 103 103 103 103 103 103 103 103 103 103 103 103 103 103 103 103 103 103 103 103 103 103 103 103 103
1f311 105 105 105 105 105 105 105 105 105 105 105 105 105 105 105 105
1f42d 105 105 119 119
1f431 105 105
1f435 116 116
1f600 105 105 105 105 117 117 105 105 105 105 105 105 105 105 105 105 105 105 105 105 105 105 105 105 105 105 105 105 105 105 105 105 105 105 105 105 105 105 105 105 105 105 105 105 105 105 105 105 105 105 105 105 105 105 105 105 105 105 105 105 105 105 105 105
1f620 105 105 105 105 105 105 105 105
1f625 105 105 105 105 105 105 105 105 105 105 105 105 105 105
1f62d 117 117 105 105 105 105 105 105 105 105 105 105 105 105 161 161 105 105 105 105 105 105 105 105 117 117 105 105 105 105 105 105 105 105 105 105 105 105 105 105
1f643 105 105
